.ranking { display: grid; grid-template-columns: minmax(0, 1fr); gap: 0.75rem }
.ranking :global(ul) { margin-block: 0; counter-reset: rank }
.pond-row { display: flex; flex: 1; align-items: center; gap: 0.75rem; min-width: 0; counter-increment: rank }
.pond-row::before { content: counter(rank); min-width: 1.25em; color: var(--muted-foreground); text-align: center }
.summary { display: flex; flex: 1; flex-wrap: wrap; align-items: center; gap: 0.25rem 1rem; min-width: 0; padding-block: 0.25rem }
.words { display: grid; flex: 1 1 14rem; min-width: 0; overflow-wrap: anywhere }
.badge { height: auto; white-space: normal }
.pond-name { font-family: var(--font-heading); font-size: 1.1rem }

@media (max-width: 30rem) { .pond-row { --pond-size: 2.25rem; gap: 0.5rem } }
