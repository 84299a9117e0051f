.raindrop { pointer-events: none }
path { fill: none; stroke-linecap: round; stroke-linejoin: round }
.halo { stroke: #fff; stroke-width: 17 }
.course { stroke: var(--deep-water); stroke-width: 9 }
circle { fill: var(--deep-water); stroke: #fff; stroke-width: 4 }
.sight { display: none; fill: none; stroke: var(--picked); stroke-width: 9 }
:global(svg:focus-visible) .sight { display: inline }

.readout { display: flex; align-items: center; min-height: 2.1rem; padding: 0.25rem 1rem; font-size: 0.87rem }
p { margin: 0; max-width: none }
