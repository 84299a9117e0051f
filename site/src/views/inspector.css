/* Its height stays the same whatever is selected, so that nothing below it jumps. */
.inspector { display: grid; align-content: start; gap: 0.5rem; min-height: 8.6rem; padding: 0.8rem 1rem; outline: none }

header { display: flex; align-items: baseline; gap: 0.7rem }
header span { flex: 1; font-size: 0.87rem }
header button { align-self: center }
h2, p { margin: 0 }
h2 { overflow-wrap: anywhere }

.tie-controls { display: flex; align-items: center; justify-content: space-between; gap: 0.5rem }

.table-controls { display: flex; gap: 0.5rem }
.table-controls input { flex: 1; min-width: 0 }

@media print { .inspector { display: none } }
