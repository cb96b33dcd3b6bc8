.tag-form { display: grid; gap: 0.8rem; max-width: none; }
h2 { margin: 0; font: 700 1.7rem/1.2 var(--font-serif); overflow-wrap: anywhere; }
h2 small { display: block; color: var(--muted-foreground); font: 0.85rem/1.6 var(--font-sans); letter-spacing: 0; }
.fields { display: grid; grid-template-columns: repeat(2, minmax(0, 1fr)); gap: 0.65rem 0.8rem; }
.whole-row { grid-column: 1 / -1; }
.reading { margin: 0; padding: 0.6rem 0.8rem; border-radius: var(--radius); background: var(--muted); overflow-wrap: anywhere; }
.sign-choice { display: flex; flex-flow: row wrap; align-items: center; gap: 0 1rem; }
