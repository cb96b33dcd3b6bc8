p { margin: 0; }
blockquote { margin: 0; padding: 0 0 0 0.8rem; border-left: 3px solid var(--rule); color: var(--foreground); overflow-wrap: anywhere; }
blockquote p { font: italic 1.05rem/1.45 var(--font-serif); white-space: pre-wrap; }
small { color: var(--muted-foreground); }
