.second-thoughts { margin-top: 0.5rem; padding-top: 0.75rem; border-top: 1px solid var(--border) }
