@import "stet/look";

@palette { color: #1f4e5f; gray: warm }

:root {
  --radius: 6px;
  --font-serif: Charter, "Bitstream Charter", "Iowan Old Style", Cambria, Georgia, serif;
  --desk: light-dark(#ece8df, #151413);
  --paper: light-dark(#fffefb, #22211f);
  --rule: light-dark(#8a857a, #858177);
}

.app { display: flex; flex-direction: column; height: 100dvh; }
.app > main { flex: 1; min-height: 0; }
.reading-desk { padding: min(1.25rem, 2.5vw); background: var(--desk); overflow: auto; }

/* A row of tabs stays put while the panel under it scrolls. */
.tabbed { display: flex; flex-direction: column; height: 100%; }
.tabbed > [role="tablist"] { flex: none; margin: 0; padding-inline: 1.1rem; }
.tabbed > [role="tabpanel"] { flex: 1; min-height: 0; margin: 0; overflow: auto; }
.panel { display: grid; grid-template-columns: minmax(0, 1fr); grid-auto-rows: max-content; gap: 0.7rem; padding: 1.1rem; }

/* Each verdict has an ink and a wash, which are the same wherever it's shown. */
.is-conflict { --ink: light-dark(#b02318, #ff9c90); --wash: light-dark(#fde0db, #4b211c); }
.is-unchecked { --ink: light-dark(#755a0c, #e6c878); --wash: light-dark(#f7eecf, #3b331b); }
.is-rounding { --ink: light-dark(#1c558c, #9cc9f5); --wash: light-dark(#e1edf9, #1c3248); }
.is-exact { --ink: light-dark(#1d6437, #93d9a9); --wash: light-dark(#e0f2e3, #1b3825); }

/* A form or a message that's set into a panel. */
.inset { display: grid; grid-template-columns: minmax(0, 1fr); gap: 0.65rem; max-width: none; padding: 0.85rem; border-radius: var(--radius); background: var(--muted); }
.inset :is(h3, p) { margin: 0; }
.inset button:not([class]) { border: 1px solid var(--border); background: var(--paper); }
.result { margin: 0; padding: 0.1rem 0.45rem; border-radius: 4px; background: var(--wash); color: var(--ink); font-size: 0.78rem; }
