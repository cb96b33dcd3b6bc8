<style>
  body { max-width: 52rem; margin: 2.5rem auto; padding: 0 1rem; color: #1c1b19; font: 15px/1.5 Charter, Cambria, Georgia, serif; }
  h1 { border-bottom: 3px double; }
  h2 { margin-top: 2.2rem; }
  h3, section p { margin: 0.3rem 0; }
  small { color: #5d5a53; font-weight: 400; }
  section { margin: 1.2rem 0; padding-left: 1rem; border-left: 4px solid var(--ink, #8a857a); break-inside: avoid; }
  h3 span { color: var(--ink); }
  ul { margin: 0.3rem 0; }
  blockquote { margin: 0.5rem 0; padding: 0.5rem 0.8rem; background: #f3f0e8; font-style: italic; white-space: pre-wrap; }
  .conflict { --ink: #b02318; }
  .unchecked { --ink: #755a0c; }
  .rounding { --ink: #1c558c; }
  .exact { --ink: #1d6437; }
</style>
