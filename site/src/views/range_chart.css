.chart { display: grid; grid-template-columns: minmax(0, 2fr) minmax(0, 3fr); column-gap: 0.8rem; }
.label { padding: 0.2rem 0; }
.track { position: relative; margin-right: 3px; background: linear-gradient(var(--border), var(--border)) center / 100% 1px no-repeat; }

/* A precise figure's range can be far thinner than a pixel. */
.bar, .band { position: absolute; min-width: 3px; }
.bar { top: calc(50% - 6px); height: 12px; border-radius: 2px; background: var(--ink); opacity: 0.7; }
.band { inset-block: 0; background: color-mix(in srgb, var(--ink) 30%, transparent); }

.axis { display: flex; grid-column: 2; justify-content: space-between; gap: 1rem; border-top: 1px solid var(--rule); color: var(--muted-foreground); font-size: 0.75rem; overflow-wrap: anywhere; }
