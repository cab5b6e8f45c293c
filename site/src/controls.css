section { display: grid; gap: 0.6rem; outline: none; }
.claims { grid-area: claims; }
.rack { grid-area: rack; }

h2 { display: flex; align-items: center; gap: 0.5rem; margin: 0; font-family: var(--font-heading); font-size: 1.2rem; }
.step { display: grid; place-items: center; width: 1.4rem; height: 1.4rem; border-radius: 50%; background: var(--gold); color: var(--ink); font: 700 0.85rem var(--font-sans); }

.choices { display: grid; grid-template-columns: repeat(3, 1fr); gap: 0.4rem; }
.choices button { flex-direction: column; gap: 0.1rem; height: auto; padding: 0.5rem 0.25rem; border-color: #a87b2d; background: #3b2416; color: var(--paper); font-weight: 600; }
.choices button:hover { background: #55351f; }
.choices button[aria-pressed="true"] { background: var(--gold); color: var(--ink); }
.choices :global(svg) { width: 1.5rem; height: 1.5rem; color: inherit; }
