.overview {
  /* This is positive just when the stops need more room than the figure has. */
  --overflow: calc(var(--stops) * var(--stop-width) + var(--axis-width) + var(--end-gap) - 100cqw);

  position: relative;
  display: flex;
  height: clamp(0px, var(--overflow) * 1000, 3.4rem);
  margin-top: 0.2rem;
  overflow: hidden;
  border-radius: 6px;
  background: var(--muted);
}

button { position: relative; flex: 1; min-width: 0; height: 100%; min-height: 0; padding: 0; border: 0; border-radius: 0 }
button:hover { background: color-mix(in srgb, var(--foreground) 12%, transparent) }
.changed::after { content: ""; position: absolute; bottom: 3px; left: calc(50% - 4px); width: 8px; height: 8px; border-radius: 50%; background: #d98a00 }
