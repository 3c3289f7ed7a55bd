.quote {
  margin: 0;
  padding: 0.5rem 0.875rem;
  border-inline-start: 3px solid color-mix(in srgb, var(--primary-text) 45%, transparent);
  background: color-mix(in srgb, var(--foreground) 4%, transparent);
  color: var(--foreground);
}
.source { display: flex; flex-wrap: wrap; align-items: center; gap: 0 0.5rem; font-size: 0.9em; overflow-wrap: anywhere }
p { margin: 0.125rem 0 0 }
p.prose { font-size: 1rem }
.absent { font-style: italic; color: var(--muted-foreground) }
.badge { background: var(--background) }
