.report {
  max-width: 47rem;
  margin: 0 auto;
  padding: clamp(1.1rem, 6%, 3.2rem);
  background: var(--paper);
  border-radius: 3px;
  box-shadow: 0 1px 2px #0002, 0 8px 28px #0001;
  font: 1.05rem/1.85 var(--font-serif);
  overflow-wrap: anywhere;
}

h2 { margin: 1.7rem 0 0.5rem; font: 700 1.15rem/1.3 var(--font-serif); }
h2:first-child { margin-top: 0; padding-bottom: 0.9rem; border-bottom: 3px double var(--rule); font-size: 1.6rem; }
p { margin: 0 0 0.9rem; }

.grid { margin: 0.6rem 0 1.2rem; overflow-x: auto; }
table { width: 100%; border-bottom: 1px solid var(--rule); font: 0.97rem/1.5 var(--font-serif); }
th, td { height: auto; padding: 0.22rem 0.3rem; border: 0; color: inherit; font-size: inherit; text-align: right; overflow-wrap: normal; }
th { font-weight: 400; white-space: normal; }
th:first-child { text-align: left; }
thead { border-bottom: 1px solid var(--rule); }
thead th { font-size: 0.85rem; font-weight: 700; }
td { white-space: nowrap; }

.unreadable { text-decoration: underline wavy var(--muted-foreground); }

.mark {
  display: inline-block;
  width: auto;
  min-height: 0;
  padding: 0;
  border-radius: 3px;
  font: inherit;
  font-variant-numeric: lining-nums tabular-nums;
  line-height: 1.45;
  scroll-margin: 5rem;
}

.mark.untagged { padding: 0 0.25em; outline: 1px dashed var(--rule); outline-offset: -1px; }
.mark.related { outline: 1.5px solid var(--ink); }
.mark[aria-current="true"], .mark:focus-visible { outline: 2px solid var(--foreground); outline-offset: 1px; }
.mark[data-sign] { padding: 0 0.25em; background: var(--wash); color: var(--ink); }
.mark[data-sign]::after { content: attr(data-sign); margin-left: 0.3em; font: 0.75em var(--font-sans); }

.welcome { display: flex; align-items: center; justify-content: space-between; gap: 1rem; max-width: 47rem; margin: 0 auto 1rem; }
.welcome button { flex: none; }

@media (width < 30rem) {
  .report { font-size: 0.98rem; }
  h2:first-child { font-size: 1.2rem; }
  .welcome { font-size: 0.8rem; }
}
