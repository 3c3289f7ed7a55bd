.welcome {
  display: grid;
  grid-template-columns: repeat(auto-fit, minmax(min(20rem, 100%), 1fr));
  gap: 3rem;
  align-items: center;
  min-height: 80dvh;
}
h1 { font-size: clamp(2rem, 6vw, 3rem) }
.pitch { font-size: 1.2rem }
mark { background: var(--highlighter); color: inherit }
