.brand { font-family: var(--font-heading); font-size: 1.15rem }
.account { display: flex; align-items: center; gap: 0.5rem; color: inherit; text-decoration: none }
.account > .wide-only { max-width: 12rem; overflow: hidden; text-overflow: ellipsis; white-space: nowrap }

.count { border-radius: 1rem; background: var(--highlighter); color: var(--foreground); font-weight: 700 }
