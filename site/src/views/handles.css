.handle { cursor: grab; outline: none; touch-action: none }
.handle:active { cursor: grabbing }
.touch { fill: transparent }

text { text-anchor: middle; dominant-baseline: central; font-weight: 700; pointer-events: none }
.mark { fill: #fff; font-size: 38px }
.height { fill: #231c10; stroke: #fffdf6; stroke-width: 9; stroke-linejoin: round; paint-order: stroke; font-size: 32px }
.name { fill: #2b2b2b; stroke: #fff; stroke-width: 6; paint-order: stroke; font-size: 32px; font-weight: 600 }

.body { stroke: #fff; stroke-width: 6 }
.tie .body { fill: var(--tie) }
.pole .body { fill: var(--pole) }
.pole.idle .body { fill: #8b8b8b; stroke-dasharray: 12 8 }
.no-pole { pointer-events: none }
.no-pole rect { fill: #c92f25; stroke: #fff; stroke-width: 4 }
.no-pole text { fill: #fff; font-size: 32px }

/* Near an edge of the lawn, each part of a support moves in just far enough to show whole. The
   handle says where those edges are, measured from its own spot. */
:is(.tie, .pole) > * {
  --zoom: 1;
  --half-width: 41px;
  --reach-x: calc(var(--half-width) * var(--zoom));
  --reach-y: calc(41px * var(--zoom));
  scale: var(--zoom);
  translate:
    clamp(var(--left) + var(--reach-x), 0px, var(--right) - var(--reach-x))
    clamp(var(--top) + var(--reach-y), 0px, var(--bottom) - var(--reach-y));
}
:is(.tie, .pole) > .height { --half-width: 68px }

.furniture .body { fill: #fff; fill-opacity: 0.85; stroke: #8b8b8b }
.furniture.dry .body { stroke: #257a43 }
.furniture.flagged .body { fill: #ffe3df; stroke: #c92f25; stroke-width: 9 }
.furniture.no-room .body { fill: #fff0d1; stroke: var(--low); stroke-width: 9; stroke-dasharray: 20 12 }
.alarm circle { fill: #c92f25; stroke: #fff; stroke-width: 4 }
.alarm path { fill: var(--low); stroke: #fff; stroke-width: 4 }
.alarm text { fill: #fff; font-size: 36px }

.handle:hover .body { filter: brightness(1.12) }
.handle:focus-visible .body { stroke: var(--picked) }
.handle[aria-pressed="true"] .body { stroke: var(--picked); stroke-width: 13 }

/* On a phone the whole lawn is a few inches wide, so the rigging is drawn larger. */
@media screen and (max-width: 36rem) {
  :is(.tie, .pole) > * { --zoom: 1.6 }
  .alarm > * { scale: 1.6 }
  .name { font-size: 44px }
}
