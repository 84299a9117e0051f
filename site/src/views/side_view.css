.side-view {
  display: grid;
  position: relative;
  background: linear-gradient(light-dark(#a9bccb, #1c2733), light-dark(#e4eaec, #34424d));
  user-select: none;
  -webkit-user-select: none;
}

.side-view > svg, .side-view > :global(canvas) { grid-area: 1 / 1; position: relative; display: block; width: 100%; height: auto }
.side-view > :global(canvas) { opacity: 0.9 }

#tops { cursor: grab; touch-action: none; will-change: transform }
#tops > :global(path) { pointer-events: none }

.top { cursor: ns-resize; outline: none }
.touch { fill: transparent }
.body { fill: var(--tie); stroke: #fff; stroke-width: 3 }
.of-pole .body { fill: var(--pole) }
.top[aria-pressed="true"] .body { stroke: var(--picked); stroke-width: 8 }
text { fill: #fff; font-size: 27px; font-weight: 700; text-anchor: middle; dominant-baseline: central }

.caption { position: absolute; inset: 0.2rem 0.3rem auto 0.8rem; display: flex; align-items: center; font-size: 0.8rem; pointer-events: none }
.caption span { flex: 1 }
.caption button { pointer-events: auto; color: inherit }

@media print { .caption { display: none } }
