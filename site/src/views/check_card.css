.check { border: 1px solid var(--border); border-radius: var(--radius); background: var(--paper); }
.check.is-conflict { border-color: color-mix(in srgb, var(--ink) 45%, transparent); }
.summary { display: flex; align-items: center; gap: 0.7rem; width: 100%; padding: 0.55rem 0.8rem; text-align: start; }
.sign { flex: none; width: 1.9rem; border-radius: 50%; background: var(--wash); color: var(--ink); font-size: 1.15rem; line-height: 1.9rem; text-align: center; }
.title { display: grid; flex: 1; overflow-wrap: anywhere; }
.verdict { color: var(--ink); font-size: 0.85rem; font-weight: 600; text-align: end; }
small { color: var(--muted-foreground); font: 0.78rem/1.4 var(--font-sans); }

.detail { display: grid; grid-template-columns: minmax(0, 1fr); gap: 0.7rem; padding: 0.2rem 0.8rem 0.8rem; }
.explanation { margin: 0; overflow-wrap: anywhere; }
.place { display: block; overflow: hidden; text-overflow: ellipsis; white-space: nowrap; }
.figure { display: inline; color: inherit; font: 1.02rem/1.3 var(--font-serif); text-align: start; text-decoration-color: var(--border); white-space: normal; overflow-wrap: anywhere; }

.addition { margin: 0; padding: 0; list-style: none; }
.addition li { display: flex; justify-content: space-between; gap: 1rem; margin: 0; padding: 0.08rem 0; }
.addition em { color: var(--ink); }
.addition .total { margin-top: 0.2rem; border-top: 1px solid var(--rule); border-bottom: 3px double var(--rule); font-weight: 600; }
