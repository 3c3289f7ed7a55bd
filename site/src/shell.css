.brand { font-family: var(--font-heading); font-size: 1.15rem }
.account { display: flex; align-items: center; gap: 0.5rem; color: inherit; text-decoration: none }
.account > .wide-only { max-width: 12rem; overflow: hidden; text-overflow: ellipsis; white-space: nowrap }

.count {
  min-width: 1.25rem;
  padding-inline: 0.3rem;
  border-radius: 1rem;
  background: var(--highlighter);
  color: var(--foreground);
  font-size: 0.75rem;
  font-weight: 700;
  line-height: 1.25rem;
  text-align: center;
}
