.banner {
  --tone: var(--muted-foreground);
  display: flex;
  align-items: center;
  gap: 0.9rem;
  padding: 0.6rem 1rem;
  min-height: 5.2rem;
  background: color-mix(in oklab, var(--tone) 11%, var(--card));
}

.good { --tone: var(--dry) }
.bad { --tone: var(--wet) }

.banner > :global(svg) { flex: none; width: 1.9rem; height: 1.9rem; color: var(--tone) }
h2 { font-size: 1.2rem }
h2, p { margin: 0; max-width: none; overflow-wrap: anywhere }

[role="status"] { flex: 1; min-width: 0 }
.remedies { display: grid; gap: 0.3rem }

@media (max-width: 36rem) {
  .banner { flex-wrap: wrap }
  .remedies { display: flex; flex-wrap: wrap; width: 100% }
}
@media print { .remedies { display: none } }
