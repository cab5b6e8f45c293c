.names { display: grid; grid-template-columns: repeat(2, minmax(0, 1fr)); gap: 0.75rem; }
textarea { field-sizing: fixed; height: 12rem; font-family: ui-monospace, monospace; }
.feedback { display: flex; align-items: center; gap: 0.75rem; min-height: 3.8rem; overflow-wrap: anywhere; }
.feedback p { margin: 0; }
.preview { flex: none; width: 6.4rem; padding: 0.4rem; border-radius: 4px; background: var(--paper); }
