@import "stet/look";

@palette { color: #1f4e5f; gray: warm }

:root {
  --radius: 6px;
  --font-serif: Charter, "Bitstream Charter", "Iowan Old Style", Cambria, Georgia, serif;
  --desk: light-dark(#ece8df, #151413);
  --paper: light-dark(#fffefb, #22211f);
  --rule: light-dark(#8a857a, #858177);
}

.app { display: flex; flex-direction: column; height: 100dvh; }
.app > main { flex: 1; min-height: 0; }
.reading-desk { padding: 1.25rem; background: var(--desk); overflow: auto; }
