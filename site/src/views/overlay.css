svg { pointer-events: none }
path { fill: none; stroke-linecap: round; stroke-linejoin: round }
.ring { fill: #ffffff33; stroke: var(--ink); stroke-width: 1.5; vector-effect: non-scaling-stroke }
.ring.stuck { fill: none; stroke: var(--gap); stroke-dasharray: 4 3 }
.gaps { stroke: var(--gap); stroke-width: 5 }
.scribble-edge { stroke: #241c1a88; stroke-width: 14 }
.dabs { stroke: #241c1a55; stroke-width: 10 }
.scribble { stroke-width: 11 }
.fence { --unit: calc(1px / var(--zoom)) }
.fence path { vector-effect: non-scaling-stroke }
.rail { stroke: #5b21d6; stroke-width: calc(6 * var(--unit)) }
.posts { stroke: #fff04d; stroke-width: calc(3 * var(--unit)); stroke-dasharray: calc(4 * var(--unit)) calc(7 * var(--unit)) }
