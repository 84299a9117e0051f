header { display: flex; align-items: center; gap: 0.4rem 1.2rem; flex-wrap: wrap; margin-bottom: 0.6rem }

h1 { display: flex; align-items: center; gap: 0.5rem; margin: 0; font-size: 1.5rem }
h1 :global(svg) { width: 1.7rem; height: 1.7rem; color: var(--primary-text) }

.tools { display: flex; align-items: center; gap: 0.2rem; margin-inline-start: auto }
