.grass { fill: var(--grass) }
.mown { fill: var(--grass-mown) }
.meter-lines { fill: none; stroke: #fff; stroke-opacity: 0.13; stroke-width: 3 }

.scale path { fill: none; stroke: #fff; stroke-width: 5 }
.scale text { fill: #fff; font-size: 34px; font-weight: 600 }

.shadow { fill: #0d2410; opacity: 0.3 }
.contours { fill: none; stroke: #6b5633; stroke-opacity: 0.26; stroke-width: 2.5 }
.hem { fill: none; stroke: #5d4a2b; stroke-width: 6; stroke-linejoin: round }
.tangled { fill: #fff4; stroke: var(--wet); stroke-width: 8; stroke-dasharray: 24 16 }

.wall { fill: none; stroke: var(--wall); stroke-linejoin: round }
.wall-edging { stroke: #efe4cb; stroke-width: 42 }
.wall-line { stroke-width: 26 }
.wall-bars { stroke-width: 66; stroke-dasharray: 11 39 }

.edging { fill: none; stroke: #fff; stroke-width: 16 }
.dashes { fill: none; stroke: #5b2a86; stroke-width: 8; stroke-dasharray: 36 18 }
.sheet-key text { fill: #fff; font-size: 34px; font-weight: 600 }

@media screen and (max-width: 36rem) { .sheet-key text { font-size: 54px } }
