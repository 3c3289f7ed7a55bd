.replies { white-space: nowrap; font-size: 0.9em }

.with-aside { display: grid; grid-template-columns: minmax(0, 1fr); gap: 2.5rem; align-items: start }
@media (min-width: 56rem) { .with-aside { grid-template-columns: minmax(0, 1fr) 18rem } }
