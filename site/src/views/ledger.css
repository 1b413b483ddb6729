.ledger, .side { display: flex; gap: 0.2rem clamp(0.4rem, 1.6vw, 2rem); align-items: center; justify-content: center }
.ledger { padding-top: 0.8rem; border-top: 1px solid var(--border) }

.term { display: grid; grid-template-rows: auto 2.5rem auto; place-items: center; min-width: 5rem; font-size: 0.85rem; text-align: center }
.term > span { font-weight: 600 }
.term small, .link { font-size: 0.78rem }
.term small { color: var(--muted-foreground) }
.term b, .term input { font-size: 1.4rem; font-weight: 700 }
.changed { color: var(--changed) }

.sign { color: var(--muted-foreground); font-size: 1.5rem; line-height: 1 }
.sign.danger { color: var(--faulty); font-weight: 700 }

.stepper { display: flex; gap: 0.15rem; align-items: center }
.stepper input { width: 3.6rem; height: 2.1rem; min-height: 0; padding: 0; text-align: center }
.stepper input:disabled { border-color: transparent; background: none; box-shadow: none; color: inherit; opacity: 1 }
.stepper:has(input:disabled) button { visibility: hidden }

.carry-hint { display: flex; flex-wrap: wrap; gap: 0.25rem 0.6rem; align-items: center }

@media (width < 40rem) {
  .ledger { flex-direction: column }
}
