.lists { display: grid; grid-template-columns: repeat(2, minmax(0, 1fr)); gap: 0.75rem; align-items: start }
.list-of-tables { grid-column: 1 / -1 }
.rigging { display: grid; grid-template-columns: minmax(0, 1fr); gap: 0.75rem }
section { display: grid; grid-template-columns: minmax(0, 1fr); gap: 0.5rem; padding: 0.8rem 1rem }
header { display: flex; align-items: center; justify-content: space-between; gap: 0.5rem }
h2, p { margin: 0 }

section :global(:is(tr, th)) { --row-background: var(--card); background: var(--card) }
b { font-weight: 600; white-space: nowrap }
.prose { display: block; white-space: normal }
small, .footnote { color: var(--muted-foreground); font-size: 0.85rem }

/* With a kit, the list of supports has another column. */
@media screen and (width > 70rem) {
  .lists:has(.list-of-loading) { grid-template-columns: minmax(0, 3fr) minmax(0, 2fr) }
}

@media (max-width: 70rem), print {
  .lists { grid-template-columns: minmax(0, 1fr) }
}

@media print { header button { display: none } }
