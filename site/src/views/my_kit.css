.my-kit { width: min(38rem, 94vw); max-width: none }
section { display: grid; grid-template-columns: minmax(0, 1fr); gap: 0.5rem }
section :is(h3, p) { margin: 0 }

form { display: flex; flex-flow: row wrap; align-items: end; gap: 0.5rem; max-width: none }
label { flex: 1 1 5rem; min-width: 0; max-width: 6.6rem; white-space: nowrap }
form button { align-self: end }
input { width: 100%; min-width: 0 }
form p { flex-basis: 100%; max-width: none; font-size: 0.87rem }
form p:empty { position: absolute }

@media (max-width: 36rem) { .my-kit { padding-inline: 1rem } }
