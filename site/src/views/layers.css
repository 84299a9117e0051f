.segmented { margin-inline-start: auto }

.bands { opacity: 0.85 }
.band { stroke: #0003; stroke-width: 2 }
.patch { opacity: 0.8 }
.count {
  fill: #1b1b1b; stroke: #fff; stroke-width: 8; paint-order: stroke;
  font-size: 38px; font-weight: 700; text-anchor: middle; dominant-baseline: central;
}

.legend { display: flex; flex-wrap: wrap; gap: 0.1rem 0.9rem; margin: 0; padding: 0; list-style: none }
li { display: flex; align-items: center; gap: 0.3rem; margin: 0 }
i { width: 0.85rem; height: 0.85rem; border-radius: 3px; print-color-adjust: exact }
.key-drip, .key-overflow { border-radius: 50%; background: var(--deep-water) }
.key-overflow { border: 2px dotted #fff; opacity: 0.75 }
.key-splash { border-radius: 50%; background: #a9dafa }
.key-puddle { background: #7fb3d3; border: 2px solid var(--deep-water) }
.key-low { background: repeating-linear-gradient(135deg, #d99352 0 2px, #f2ddc4 2px 5px) }
.key-wall {
  width: 1.5rem;
  background:
    linear-gradient(var(--wall) 0 0) center / 100% 36% no-repeat,
    repeating-linear-gradient(90deg, #e8dcc3 0 3px, var(--wall) 3px 5px, #e8dcc3 5px 8px);
}
