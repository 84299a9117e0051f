.splashes { fill: #6cc3f7; opacity: 0.38 }

.hatch-ground { fill: var(--low); opacity: 0.16 }
.hatch { fill: var(--low); opacity: 0.4 }
.low { stroke: var(--low); stroke-width: 3 }

.puddle { fill: var(--water); fill-opacity: 0.55; stroke: var(--deep-water); stroke-width: 5 }

.puddle-name { fill: #0b3d6e; font-size: 34px; font-weight: 700; text-anchor: middle; dominant-baseline: central }

.streams, .droplets { fill: none; stroke: var(--water); stroke-linecap: round; stroke-linejoin: round }
.streams { stroke-width: 3; opacity: 0.4 }
.droplets { stroke-width: 7; stroke-dasharray: 12 228; opacity: 0.85; animation: run 2.4s linear infinite }

.drip { fill: var(--deep-water); stroke: #fff; stroke-width: 3; pointer-events: none }
.spout { fill: var(--deep-water); opacity: 0.55; pointer-events: none }
.drip.overflow { fill-opacity: 0.55; stroke-width: 6; stroke-dasharray: 12 9 }

@keyframes run { to { stroke-dashoffset: -240 } }
@media (prefers-reduced-motion: reduce), print { .droplets { display: none } }
