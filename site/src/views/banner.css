.message {
  --tone: var(--muted-foreground);
  display: flex;
  align-items: center;
  gap: 0.9rem;
  padding: 0.6rem 1rem;
  border-radius: var(--radius);
  background: color-mix(in oklab, var(--tone) 11%, var(--card));
}

.good { --tone: var(--dry) }
.bad { --tone: var(--wet) }

.message :global(svg) { flex: none; width: 1.9rem; height: 1.9rem; color: var(--tone) }
h2 { font-size: 1.2rem; overflow-wrap: anywhere }
h2, p { margin: 0; max-width: none }
