.dog { fill: #fffaf0; stroke: var(--ink); stroke-width: 1.7; stroke-linejoin: round }
.stick-edge { stroke-width: 7.5 }
.stick { stroke: #c98a4b; stroke-width: 4.6 }
.patch { fill: #b9743c; stroke: none }
.ear, .tail { fill: #b9743c }
.features { stroke-width: 3.2; stroke-linecap: round }

.tail { transform-origin: -54px 0; animation: wag 0.16s ease-in-out infinite alternate }
.running .leg { animation: stride 0.11s ease-in-out infinite alternate }
.running .ear { transform-origin: -11px -7px; animation: flap 0.14s ease-in-out infinite alternate }
.running .ear.other { transform-origin: -11px 7px }
.running .other { animation-direction: alternate-reverse }
.bonking { animation: recoil 0.45s ease-out }

.pawprint { stroke: #241c1a44; stroke-width: 4; stroke-linecap: round }

.bonk line { stroke: var(--gap); stroke-width: 6; stroke-linecap: round }

.bonk text {
  font: 900 30px var(--font-heading);
  text-anchor: middle;
  fill: #ffd23f;
  stroke: var(--ink);
  stroke-width: 6;
  stroke-linejoin: round;
  paint-order: stroke;
  transform-box: fill-box;
  transform-origin: center;
  rotate: -8deg;
  animation: pop 0.25s ease-out;
}

@keyframes wag { from { rotate: -24deg } to { rotate: 24deg } }
@keyframes stride { from { translate: -5px } to { translate: 5px } }
@keyframes flap { from { rotate: -14deg } to { rotate: 14deg } }
@keyframes recoil { 25% { translate: -12px; rotate: 7deg } 60% { rotate: -5deg } }
@keyframes pop { from { scale: 0.2 } 70% { scale: 1.25 } }

@media (prefers-reduced-motion: reduce) { .tail { animation: none } }
