header { display: flex; align-items: center; gap: 0.4rem 1.2rem; flex-wrap: wrap; margin-bottom: 0.6rem }

h1 { display: flex; align-items: center; gap: 0.5rem; margin: 0; font-size: 1.5rem }
h1 :global(svg) { width: 1.7rem; height: 1.7rem; color: var(--primary-text) }

.tools { display: flex; align-items: center; gap: 0.2rem; margin-inline-start: auto }

.title { flex: 1 1 9rem; width: 9rem; max-width: 20rem; background: none; border-color: var(--border) }
.printed-title { display: none; min-width: 0; margin: 0; font-size: 1.2rem; overflow-wrap: anywhere }

.question h2 { overflow-wrap: anywhere }

.help { width: min(46rem, 94vw); max-width: none }
.help p { color: inherit; max-width: none }
.keys { display: grid; grid-template-columns: repeat(auto-fit, minmax(16rem, 1fr)); gap: 1rem 2rem }

@media (max-width: 36rem) {
  h1 { font-size: 1.3rem; width: 100% }
  .title { max-width: none; flex-basis: 100% }
}

@media print {
  .tools, .title { display: none }
  .printed-title { display: block }
}
