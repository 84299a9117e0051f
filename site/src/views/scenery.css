.soil { fill: #4a3a26 }
.grass { fill: var(--grass-mown) }
.shadow { fill: #0d2410; opacity: 0.3 }

.skirt { fill: #d5d9d6; stroke: #d5d9d6 }
.top { fill: #fff }
.flagged .skirt { fill: #c92f25; stroke: #c92f25 }
.flagged .top { fill: #f0655a }

.rope { stroke: #f3ead6; stroke-width: 2 }
.edge-pole { stroke: #6b4f2a; stroke-width: 6; stroke-linecap: round }
.king-pole { stroke: #4a3419; stroke-width: 9; stroke-linecap: round }

.wall-cloth { fill: #efe4cb; fill-opacity: 0.72; stroke: var(--wall); stroke-width: 5; stroke-linejoin: round }
.seams { stroke: var(--wall); stroke-width: 2.5 }
.wall-outline { fill: none; stroke: var(--wall); stroke-width: 4; stroke-dasharray: 14 9 }

.pool { fill: var(--water); fill-opacity: 0.7; stroke: var(--deep-water); stroke-width: 2 }
.falling { stroke: #8fd3ff; stroke-linecap: round; stroke-dasharray: 14 16; animation: fall 1s linear infinite }
.running { fill: none; stroke: var(--water); stroke-width: 3.5; stroke-linecap: round; stroke-dasharray: 6 114; opacity: 0.8; animation: fall 2s linear infinite }

@keyframes fall { to { stroke-dashoffset: -120 } }
@media (prefers-reduced-motion: reduce), print {
  .falling { animation: none }
  .running { display: none }
}
