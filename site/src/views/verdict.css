.verdict { display: flex; flex-wrap: wrap; gap: 0.4rem 1rem; align-items: center; padding: 0.6rem 0.9rem; border-radius: 8px; background: var(--muted) }
p { display: grid; flex: 1 1 22rem; margin: 0; font-size: 0.85rem }
strong { font-size: 1rem }

.verdict:has(.proposed) { background: color-mix(in srgb, var(--changed-wash) 60%, var(--card)) }
.verdict:has(.sound) { background: var(--wash) }
.verdict:has(.impossible) { background: color-mix(in srgb, var(--faulty) 11%, var(--card)) }
.proposed strong { color: var(--changed) }
.sound strong { color: var(--balanced) }
.impossible strong { color: var(--faulty) }
