.ranking { display: grid; gap: 0.75rem }
.ranking :global(ul) { counter-reset: rank }
.pond-row { display: flex; flex: 1; align-items: center; gap: 0.75rem; min-width: 0; counter-increment: rank }
.pond-row::before { content: counter(rank); min-width: 1.25em; color: var(--muted-foreground); text-align: center }
.words { display: grid; flex: 1; min-width: 0; overflow-wrap: anywhere }
.pond-name { font-family: var(--font-heading); font-size: 1.1rem }
