.timeline { padding: 0; margin-inline-start: 0.25rem; list-style: none }
section { border-top: 1px solid var(--border) }
p { display: inline; margin-inline-end: 0.5rem }
li { position: relative; margin: 0; padding: 0 1.25rem 0.875rem; overflow-wrap: anywhere }
li::before, li:not(:last-child)::after { content: ""; position: absolute; inset-inline-start: 0 }
li::before { top: 0.45rem; width: 9px; height: 9px; border-radius: 50%; background: var(--primary) }
li:not(:last-child)::after { top: 1.25rem; bottom: -0.2rem; width: 1px; margin-inline-start: 4px; background: var(--border) }
