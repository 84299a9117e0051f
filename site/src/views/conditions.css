.conditions { display: grid; gap: 0.4rem; padding: 0.8rem 1rem }
.choices { display: grid; grid-template-columns: repeat(3, minmax(0, 1fr)); gap: 0.5rem; margin-bottom: 0.3rem }
select { width: 100%; min-width: 0 }

@media print { .conditions { display: none } }
