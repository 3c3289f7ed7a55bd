.post {
  display: grid;
  grid-template-columns: auto minmax(0, 1fr);
  gap: 0.875rem;
  padding-block: 1.125rem;
  border-top: 1px solid var(--border);
  scroll-margin-top: 5rem;
  outline: none;
}
.post > .stack { --gap: 0.375rem }
header { display: flex; flex-wrap: wrap; align-items: center; gap: 0 0.625rem; min-height: 2rem }
.author { overflow-wrap: anywhere }
.permalink { margin-inline-start: auto; font-size: 0.85em; color: var(--muted-foreground); text-decoration: none }
.gap {
  max-width: none;
  display: flex;
  align-items: center;
  gap: 0.5rem;
  padding: 0.75rem 1rem;
  border: 1px dashed var(--border);
  border-radius: var(--radius);
  color: var(--muted-foreground);
}
.private {
  --gap: 0.625rem;
  padding: 0.875rem 1rem;
  border: 1px dashed color-mix(in srgb, var(--highlighter), var(--foreground) 30%);
  border-radius: var(--radius);
  background: color-mix(in srgb, var(--highlighter) 12%, transparent);
}
