.puppet { position: absolute; z-index: 1; inset: 0 0 auto; width: 100%; pointer-events: none; stroke-linejoin: round; stroke-linecap: round; }

.wood, .hair, .shirt, .red, .green, .gold { stroke: #4a2a14; stroke-width: 1.6; }
.wood { fill: #ebb977; }
.hair { fill: #7a4420; }
.shirt { fill: #fff6e0; }
.red { fill: #d0413a; }
.green { fill: #2f9089; }
.gold { fill: var(--gold); }
.limb { fill: none; stroke: #d9a260; stroke-width: 11; }
.string { fill: none; stroke: #fff6e066; }
.twig { fill: none; stroke: #b9834a; stroke-width: 3; }
.leaf { fill: #7cc466; }

.cheek { fill: #e2705a; opacity: 0.55; }
.eye { fill: white; transform-box: fill-box; transform-origin: center; }
.pupil { fill: var(--ink); }
.eyebrows { fill: none; stroke: #4a2a14; stroke-width: 3; }
.mouth { fill: #6d1b1b; }
.sweat { fill: #9fdcf5; opacity: 0; }
.front-arm { transform-origin: 128px 190px; rotate: 14deg; }
.leg { transform-box: fill-box; transform-origin: 30% 0; }

.mood-sly .pupil { translate: 3.5px 0; }
.mood-sly .front-arm { rotate: -42deg; }
.mood-caught .pupil { translate: -3px -2px; }
.mood-caught .sweat { opacity: 1; }

.ruler rect { fill: #e7c873; }
.ruler line { stroke: var(--ink); stroke-width: 1.5; }
.ruler text { fill: var(--ink); font-size: 12px; text-anchor: middle; }
.ruler .unit { text-anchor: end; font-style: italic; }
.nose-tip { stroke: #ff5a4d; stroke-width: 3; }

@media (max-width: 640px) {
  .ruler text { font-size: 22px; translate: 0 4px; }
  .ruler .unit { display: none; }
}

@media (prefers-reduced-motion: no-preference) {
  .pupil, .front-arm, .sweat, .mouth, .eyebrows { transition: all 0.4s; }
  .eye { animation: blink 5s infinite; }
  .leg { animation: dangle 2.4s ease-in-out infinite alternate; }
  .leg + .leg { animation-delay: -1.7s; }
  .mood-sly .leg { animation-duration: 0.8s; }
}

@keyframes blink { 0%, 95%, 100% { scale: 1 1; } 97.5% { scale: 1 0.1; } }
@keyframes dangle { from { rotate: -5deg; } to { rotate: 6deg; } }
