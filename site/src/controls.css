section { display: grid; gap: 0.6rem; outline: none; }
.claims { grid-area: claims; }
.rack { grid-area: rack; }

h2 { display: flex; align-items: center; gap: 0.5rem; margin: 0; font-family: var(--font-heading); font-size: 1.2rem; }
.step { display: grid; place-items: center; width: 1.4rem; height: 1.4rem; border-radius: 50%; background: var(--gold); color: var(--ink); font: 700 0.85rem var(--font-sans); }

.choices { display: grid; grid-template-columns: repeat(3, auto); gap: 0.4rem; }
.choices button { flex-direction: column; gap: 0.1rem; height: auto; padding: 0.5rem 0.25rem; border-color: #a87b2d; background: #3b2416; color: var(--paper); font-weight: 600; }
.choices button:hover { background: #55351f; }
.choices button[aria-pressed="true"] { background: var(--gold); color: var(--ink); }
.choices :global(svg) { width: 1.5rem; height: 1.5rem; color: inherit; }
.choices .build { grid-column: 1 / -1; flex-direction: row; gap: 0.4rem; padding-block: 0.4rem; }
.choices .build :global(svg) { width: 1.1rem; height: 1.1rem; }

ol { display: grid; gap: 0.5rem; margin: 0; padding: 0; list-style: none; }
ol:empty { display: none; }
.prompt { display: grid; align-items: center; gap: 0.6rem; min-height: 3rem; }
.hint { margin: 0; color: #cdb9a2; }
.restored { margin: 0; padding: 0.45rem 0.9rem; border-radius: 6px; background: var(--truth); color: white; }
.restored strong { display: block; color: inherit; font: 700 1.1rem / 1.4 var(--font-heading); }
