.title { margin-bottom: 0.375rem; font-size: 1.25rem; font-weight: 700; line-height: 1.35 }

mark {
  padding-block: 0.1em;
  border-radius: 2px;
  background: var(--highlighter);
  color: inherit;
  box-decoration-break: clone;
}
mark:not([data-label=""])::after {
  content: attr(data-label);
  padding-inline: 0.25em;
  font: 700 0.65em/0 var(--font-sans);
  vertical-align: super;
}

.overlay { display: grid; grid-template-columns: minmax(0, 1fr); margin-top: 0.375rem }
.overlay > .prose { grid-area: 1 / 1; padding: 0.625rem 0.875rem; white-space: pre-wrap; text-wrap: wrap }
.overlay > div { border: 1px solid transparent; border-radius: var(--radius); background: var(--card); color: transparent }
.overlay > div::after { content: "\200b" }
.overlay > textarea { max-height: none; overflow: hidden; background: none; resize: none }
.marked { background: var(--highlighter) }

li { display: flex; align-items: start; gap: 0.75rem }
li > div { flex: 1; min-width: 0 }
q { line-height: 1.4 }
.reason { color: var(--muted-foreground); overflow-wrap: anywhere }
.label {
  display: grid;
  flex: none;
  place-items: center;
  width: 1.5rem;
  height: 1.5rem;
  border-radius: 50%;
  background: var(--highlighter);
  font-size: 0.75rem;
  font-weight: 700;
}
