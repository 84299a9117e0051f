.board { display: grid; user-select: none; -webkit-user-select: none }
.board > svg { grid-area: 1 / 1; position: relative; display: block; width: 100% }
#pieces { touch-action: none }
.moving { will-change: transform }
