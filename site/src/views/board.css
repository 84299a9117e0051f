.board { display: grid; user-select: none; -webkit-user-select: none }
.board > svg { grid-area: 1 / 1; position: relative; display: block; width: 100% }
.board > svg:focus-visible { outline: 3px solid var(--picked); outline-offset: -3px }
#pieces { touch-action: none }
.moving { will-change: transform }
