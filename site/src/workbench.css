.workbench { display: grid; gap: 0.6rem; }
form { display: grid; grid-template-columns: minmax(0, 1fr) minmax(0, 1fr) 4.25rem; align-items: end; gap: 0.4rem; margin: 0; }
form button { align-self: end; width: 100%; }
label { gap: 0.15rem; min-width: 0; }
select, input { width: 100%; min-width: 0; }
.start { grid-column: span 2; }
p { grid-column: 1 / -1; margin: 0; color: #cdb9a2; font-size: 0.875rem; line-height: 1.35; }
.refusal { color: #ff8d80; }

.switches { display: grid; grid-template-columns: repeat(3, minmax(0, 1fr)); gap: 0.4rem; }
.switches button { height: auto; padding: 0.4rem 0.25rem; border-color: #a87b2d; background: #3b2416; color: var(--paper); font-weight: 600; line-height: 1.2; white-space: normal; }
.switches button:hover { background: #55351f; }
.switches button[aria-pressed="true"] { background: var(--gold); color: var(--ink); }
