.hint { margin: -0.6rem 0 0; font-size: 0.8rem; text-align: center }

/* On a phone, "Remove this trip" goes below the decisions, which stay side by side. */
.decisions { flex-wrap: wrap-reverse }
