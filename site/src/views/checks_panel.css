.tally { display: grid; grid-template-columns: repeat(4, 1fr); gap: 0.5rem; }
.tally button { display: grid; justify-content: start; gap: 0; padding: 0.5rem 0.6rem; border-radius: var(--radius); background: var(--wash); color: var(--ink); text-align: start; white-space: nowrap; }
.tally button[aria-pressed="true"] { box-shadow: inset 0 0 0 2px var(--ink); }
.tally strong { font: 700 1.6rem/1.15 var(--font-serif); }
.tally span { font-size: 0.8rem; }

.untagged-notice { display: flex; align-items: center; justify-content: space-between; gap: 0.5rem; padding: 0.4rem 0.4rem 0.4rem 0.8rem; border: 1px dashed var(--rule); border-radius: var(--radius); }
.gap { margin: 0; font-size: 0.82rem; overflow-wrap: anywhere; }

@media (width < 24rem) {
  .tally { gap: 0.25rem; }
  .tally button { padding-inline: 0.35rem; }
}
