.stack { --gap: 0.75rem }
.visit { display: flex; align-items: center; gap: 1rem; padding-block: 0.85rem; color: inherit; text-decoration: none }
.visit:hover { background: var(--muted) }
.leaf { display: grid; flex: none; width: 3.25rem; padding-inline-end: 1rem; border-inline-end: 1px dashed var(--border); line-height: 1.15; text-align: center }
.leaf b { font-family: var(--font-heading); font-size: 1.6rem }
.leaf small { color: var(--muted-foreground) }
.words { display: grid; flex: 1; gap: 0.15rem; min-width: 0; overflow-wrap: anywhere }
.pictures { --pond-size: 2.25rem; white-space: nowrap }
.pictures :global(svg) { display: inline-block; margin-inline-start: -0.4rem; border-radius: 50%; outline: 2px solid var(--card); vertical-align: middle }
.words > * { margin: 0 }
