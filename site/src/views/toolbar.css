.toolbar { display: flex; align-items: center; flex-wrap: wrap; gap: 0.4rem; padding: 0.5rem 0.6rem }

@media print { .toolbar { display: none } }
