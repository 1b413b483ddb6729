.paste { width: 46rem; max-width: calc(100vw - 1.5rem); --code-min-height: 13rem; --code-max-height: 36vh }
h2, p { margin: 0 }
.muted :global(b) { color: var(--foreground) }
.findings { min-height: 1.5rem; max-height: 26vh; overflow-y: auto; font-weight: 500; overflow-wrap: anywhere }
.findings p + p { margin-top: 0.25rem }

.caution { display: flex; gap: 0.5rem; padding: 0.35rem 0.6rem; border-radius: 6px; background: var(--changed-wash); color: var(--changed); font-weight: 600 }
.caution :global(svg) { flex: none; width: 1.1rem; height: 1lh }
