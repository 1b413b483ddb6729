.ledger, .side { display: flex; gap: 0.2rem clamp(0.4rem, 1.6vw, 2rem); align-items: center; justify-content: center }
.ledger { padding-top: 0.8rem; border-top: 1px solid var(--border) }

.term { display: grid; grid-template-rows: auto 2.5rem auto; place-items: center; min-width: 5rem; font-size: 0.85rem; text-align: center }
.term > span { font-weight: 600 }
.term small, .link { font-size: 0.78rem }
.term small { color: var(--muted-foreground) }
.term b, .term input { font-size: 1.4rem; font-weight: 700 }
.changed { color: var(--changed) }

.sign { color: var(--muted-foreground); font-size: 1.5rem; line-height: 1 }
.sign.danger { color: var(--faulty); font-weight: 700 }

/* One box holds a field and its buttons, so that those aren't read as part of the sum. */
.stepper { display: flex; align-items: center; border: 1px solid var(--input); border-radius: 8px }
.stepper input { width: 3rem; height: 2rem; min-height: 0; padding: 0; border: 0; background: none; box-shadow: none; color: inherit; text-align: center; opacity: 1 }
.stepper:has(input:focus) { outline: 2px solid var(--ring) }
.stepper input:focus { outline: none }
.stepper:has(input:disabled) { border-color: transparent }
.stepper:has(input:disabled) button { visibility: hidden }

.carry-hint { display: grid; justify-items: center; font-size: 0.85rem; line-height: 1.2 }
.carry-hint button { border: 1px solid var(--changed); background: var(--card); color: var(--changed) }

@media (width < 40rem) {
  .ledger { flex-direction: column }
}
