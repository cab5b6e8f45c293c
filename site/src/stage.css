/* Lengths in cqw follow the stage's width, so they keep their places around the puppet's drawing. */
.stage { grid-area: stage; container-type: inline-size; overflow: hidden; border: 3px solid #a87b2d; border-radius: 14px; box-shadow: 0 20px 60px #0009; }
.lying { --mark: var(--lie); }

.scene {
  position: relative;
  padding: 20.4cqw 1.6cqw 1.8cqw 22cqw;
  background:
    radial-gradient(ellipse 24% 55% at 11% 38%, #ffd98a38, transparent),
    repeating-linear-gradient(90deg, #2b0d17 0, #45131f 2.4cqw, #2b0d17 4.8cqw);
}

/* This is the scalloped curtain along the top. */
.scene::after {
  content: "";
  position: absolute;
  z-index: 2;
  inset: 0 0 auto;
  height: 2.6cqw;
  background: radial-gradient(ellipse 52% 100% at 50% 0, #8c1a26 40%, #b72b33 84%, var(--gold) 86% 96%, transparent 99%) 0 0 / 6.25% 100%;
  filter: drop-shadow(0 3px 3px #0008);
}

.speech { position: absolute; top: 4cqw; left: 19cqw; max-width: 79cqw; margin: 0; padding: 1cqw 1.8cqw; border-radius: 2.2cqw; background: white; color: var(--ink); font: italic 2.05cqw / 1.2 var(--font-heading); }
.speech::before { content: ""; position: absolute; bottom: -1.8cqw; left: -1.4cqw; width: 4.6cqw; height: 2.9cqw; background: white; clip-path: polygon(45% 0, 100% 35%, 0 100%); }

.original { position: absolute; bottom: 2.4cqw; left: 2cqw; width: 18cqw; padding: 1cqw 1cqw 0.5cqw; border-radius: 3px; background: var(--paper); color: var(--ink); font: 700 1.7cqw / 1.7 var(--font-heading); text-align: center; opacity: 0; transition: opacity 0.9s; }
.lying .original { opacity: 1; }

figure { position: relative; margin: 0; padding: 0.7rem 0.75rem 0.3rem; border-radius: 4px; background: var(--paper); color: var(--ink); box-shadow: 0 6px 20px #0008; }
figcaption { padding-inline: 0.5rem; overflow-wrap: anywhere; }
h2 { margin: 0; font-family: var(--font-heading); font-size: clamp(1.1rem, 2.8cqw, 2rem); font-weight: 700; line-height: 1.2; color: var(--mark, var(--ink)); }
.small-print { margin: 0; font-size: 0.85rem; color: var(--faded-ink); }

dl { display: grid; grid-template-columns: repeat(3, minmax(0, 1fr)); gap: 0 0.5rem; margin: 0; padding: 0.7rem; border-top: 3px solid #a87b2d; background: linear-gradient(#3b2416, #26160e); text-align: center; }
/* The readings stay level even if one of their names wraps. */
dl div { display: grid; grid-template: subgrid / minmax(0, 1fr); grid-row: span 3; gap: 0; }
dt { color: var(--paper); font-size: 0.75rem; font-weight: 600; letter-spacing: 0.08em; text-transform: uppercase; }
dd { margin: 0; color: #cdb9a2; font-size: 0.8rem; }
.reading { color: #7fd9dd; font-size: clamp(1.05rem, 3.4cqw, 2.4rem); font-weight: 700; line-height: 1.25; font-variant-numeric: tabular-nums; overflow-wrap: anywhere; }
.lying .apparent .reading { color: #ff8d80; }
.gap .reading { color: var(--gold); }

.scores { margin: 0; padding: 0.35rem 0.7rem; background: var(--paper); color: var(--ink); font-size: 1.05rem; line-height: 1.4; text-align: center; font-variant-numeric: tabular-nums; overflow-wrap: anywhere; }
.scores strong { color: inherit; font-weight: 700; }
.scores.beats { background: var(--gold); }

/* The students' controls and tags can run on below the stage, so it follows them down the page. */
@media (min-width: 961px) {
  .building { position: sticky; top: 0.5rem; box-shadow: none; }
}

@media (max-width: 640px) {
  .scene { padding: 42cqw 2cqw 2cqw; }
  .speech { top: 22cqw; left: 24cqw; max-width: 74cqw; padding: 2cqw 3cqw; font-size: 3.8cqw; }
  .speech::before { top: -1.8cqw; scale: 1 -1; }
  .original { display: none; }
  figure { padding-inline: 0.25rem; }
  dt { letter-spacing: 0; text-transform: none; }
  dd { font-size: 0.72rem; line-height: 1.25; }
}
