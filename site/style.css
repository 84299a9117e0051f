@import "stet/look";

@palette { color: #1d6a8c; gray: warm }

:root {
  --font-heading: "Iowan Old Style", "Palatino Linotype", Palatino, Georgia, serif;

  --grass: light-dark(#5e8f4e, #35572f);
  --grass-mown: light-dark(#669856, #3a5e33);
  --tie: #5d4a2b;
  --pole: #22303c;
  --wall: #3a2a14;
  --picked: #ffc21a;
  --water: #2b8fd6;
  --deep-water: #125a9e;
  --low: #b8600a;
  --wet: light-dark(#c92f25, #f0655a);
  --dry: light-dark(#257a43, #62c485);
}

html, body { background: light-dark(#f3f0e8, #0e0d0c) }

.page { max-width: 105rem; margin: 0 auto; padding: 0.7rem 1.25rem 2.5rem }
.page main, .aside { display: grid; gap: 0.75rem; grid-template-columns: minmax(0, 1fr); align-content: start }

.panel { border: 1px solid var(--border); border-radius: var(--radius); background: var(--card); overflow: hidden }
.panel h2 { font-size: 1.05rem }

/* The plan is as large as it can be with its verdict still in the window. */
.workbench {
  display: grid;
  grid-template-columns: minmax(0, clamp(38rem, (100dvh - 18rem) * 22 / 15, 62%)) minmax(24rem, 1fr);
  gap: 0.75rem;
}

.aside { grid-template-rows: auto 1fr auto }

@media screen and (max-width: 66rem) {
  .page { padding-inline: 0.6rem }
  .workbench { grid-template-columns: minmax(0, 1fr) }
  .inspector { order: -1 }
}

@media print {
  html, body { background: none }
  .page { padding: 0 }
  .panel { break-inside: avoid }
  .workbench { grid-template-columns: minmax(0, 1fr) }
  .aside { width: 70%; justify-self: center }
}
