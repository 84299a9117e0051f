.slider { display: grid; grid-template-columns: 6.6rem 1fr 6.2rem; align-items: center; gap: 0.6rem }
.slider > * { grid-column: auto; grid-row: 1 }
input { width: 100%; min-width: 0; margin: 0 }
.reading { text-align: end; font-weight: 400; font-variant-numeric: tabular-nums; white-space: nowrap }
