.top-bar { display: flex; flex-wrap: wrap; align-items: center; gap: 0.3rem 1rem; padding: 0.5rem 1.1rem; border-bottom: 1px solid var(--border); }
h1 { display: flex; align-items: center; gap: 0.5rem; margin: 0; font: 700 1.35rem var(--font-serif); }
h1 span { width: 1.8rem; border-radius: var(--radius); background: var(--primary); color: var(--primary-foreground); line-height: 1.8rem; text-align: center; }
p { margin: 0; color: var(--muted-foreground); }
.tools { --gap: 0.25rem; margin-inline-start: auto; }

@media (width < 62rem) {
  p { display: none; }
}

@media (width < 30rem) {
  .top-bar { gap: 0.3rem; padding-inline: 0.6rem; }
  .tools { --gap: 0; }
  .tools > :global(button) { padding-inline: 0.55rem; }
}
