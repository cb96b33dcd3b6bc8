.draft-dialog[open] { display: flex; flex-direction: column; gap: 0.7rem; width: min(54rem, 94vw); max-width: none; height: min(42rem, 90dvh); }
.draft-dialog > * { margin: 0; }
textarea { flex: 1; min-height: 0; max-height: none; font: 0.9rem/1.5 ui-monospace, monospace; field-sizing: fixed; resize: none; tab-size: 26; }
.changes { flex: 1; min-height: 0; overflow: auto; }
