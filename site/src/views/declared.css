p { margin: 0; }
.sum { display: grid; grid-template-columns: minmax(0, 1fr) auto auto; gap: 0.4rem 0.1rem; padding: 0.7rem 0.8rem; border: 1px solid var(--border); border-radius: var(--radius); background: var(--paper); }
.equation { font: 1.05rem/1.45 var(--font-serif); overflow-wrap: anywhere; }
ul { display: flex; flex-wrap: wrap; grid-column: 1 / -1; gap: 0.3rem; margin: 0; padding: 0; list-style: none; }
