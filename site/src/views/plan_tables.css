.quota b { margin-right: 0.35rem; color: var(--muted-foreground) }
.hours { white-space: nowrap }
.signed { display: flex; flex-wrap: wrap; gap: 0.2rem 0.6rem; align-items: center }
