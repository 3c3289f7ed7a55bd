aside { --gap: 0.5rem; padding: 1.25rem; border-radius: var(--radius); background: var(--muted) }
dl { display: block }
dt { font-weight: 600; color: inherit }
dd { margin: 0 0 0.625rem }
dd, p { color: var(--muted-foreground) }
mark { background: var(--highlighter); color: var(--foreground) }
