.cards { display: grid; grid-template-columns: repeat(auto-fill, minmax(min(20rem, 100%), 1fr)); gap: 1rem }
.quarantine { display: flex; align-items: start; gap: 1rem; border-inline-start: 4px solid var(--quarantined); color: inherit; text-decoration: none }
.quarantine:hover { background: var(--muted) }
.quarantine > div { display: grid; gap: 0.25rem; min-width: 0; overflow-wrap: anywhere }
.quarantine > div > * { margin: 0 }
