p { margin: 0; }
.stamp { display: grid; gap: 0.7rem; padding: 1rem; border: 4px double var(--ink); border-radius: var(--radius); background: var(--wash); }
.stamp h2 { margin: 0; color: var(--ink); font: 700 1.5rem/1.2 var(--font-serif); }
