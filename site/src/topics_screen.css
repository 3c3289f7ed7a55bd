.topic { align-items: start; flex-wrap: nowrap; padding-block: 1rem }
.topic > div { min-width: 0; flex: 1 }
.topic h2 { font-size: 1.2rem }
.topic h2 a { color: inherit; text-decoration: none }
.topic h2 a:hover { color: var(--primary-text); text-decoration: underline }
.replies { white-space: nowrap; font-size: 0.9em }

.with-aside { display: grid; grid-template-columns: minmax(0, 1fr); gap: 2.5rem; align-items: start }
@media (min-width: 56rem) { .with-aside { grid-template-columns: minmax(0, 1fr) 18rem } }
