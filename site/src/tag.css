.tag { display: flow-root; margin: 0; padding: 0.6rem 0.8rem; border-radius: 6px; overflow-wrap: anywhere; }
h3 { margin: 0; color: inherit; font: 700 1.1rem / 1.4 var(--font-heading); }
p { margin: 0; color: inherit; font-size: 0.875rem; line-height: 1.4; }

.worn { border-left: 5px solid var(--lie); background: var(--paper); color: var(--ink); }
.waiting, .pulled { display: flex; align-items: center; justify-content: space-between; min-height: 3.1rem; border: 1px dashed #7d6650; color: #cdb9a2; }
.waiting { font-style: italic; }
.pulled h3 { text-decoration: line-through; }

strong { color: var(--lie); }
.hidden-records { display: flex; flex-wrap: wrap; gap: 0.25rem; clear: both; max-height: 7.5rem; overflow-y: auto; margin: 0.3rem 0 0; padding: 0; list-style: none; }
.hidden-records li { margin: 0; padding: 0.05rem 0.35rem; border-radius: 3px; background: #ecdfc2; font-size: 0.78rem; }
.ranges { display: grid; max-height: none; overflow-y: visible; }
.ranges li { font-size: 0.9rem; }

.cord { position: relative; float: right; width: 3rem; height: 3.7rem; margin: -0.6rem -0.2rem 0 0.4rem; padding: 0; overflow: visible; background: none; cursor: grab; touch-action: none; user-select: none; }
.cord.held { z-index: 1; cursor: grabbing; }
.cord:focus-visible { outline-color: var(--ink); }
.rope { position: absolute; inset: 0 0 auto; background: repeating-linear-gradient(150deg, #8c1a26 0 3px, #d0413a 3px 6px) center / 4px 100% no-repeat; }
.ring { display: grid; place-items: center; width: 2.75rem; height: 2.75rem; margin-inline: auto; border: 3px solid #a87b2d; border-radius: 50%; background: var(--gold); color: var(--ink); font-size: 0.8rem; font-weight: 700; box-shadow: 0 2px 4px #0005; }
.cord:hover .ring { background: #ffd577; }

@media (prefers-reduced-motion: no-preference) {
  .worn { animation: hang-up 0.5s ease-out; }
  .cord:not(.held) .rope { transition: padding 0.2s; }
}

@keyframes hang-up { from { opacity: 0; translate: -1.5rem 0; } }
