p { display: grid; margin: 0; padding: 0.6rem 0.9rem; border-radius: 8px; background: var(--muted); font-size: 0.85rem }
strong { font-size: 1rem }

.proposed { background: color-mix(in srgb, var(--changed-wash) 60%, var(--card)) }
.proposed strong { color: var(--changed) }
.sound { background: var(--wash) }
.sound strong { color: var(--balanced) }
.impossible { background: color-mix(in srgb, var(--faulty) 11%, var(--card)) }
.impossible strong { color: var(--faulty) }
