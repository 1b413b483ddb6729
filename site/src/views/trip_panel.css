header { display: flex; flex-wrap: wrap; gap: 0.6rem 0.8rem; align-items: center }
header :global(.route-sign) { font-size: 1.3rem }
hgroup { margin-right: auto; gap: 0 }
h2 { margin: 0; font-size: 1.3rem }
hgroup p { margin: 0; font-size: 0.85rem }
.hint { margin: -0.6rem 0 0; font-size: 0.8rem; text-align: center }
