.planner { display: grid; gap: 2rem; align-items: start }
.day { max-width: 14rem }
fieldset { display: block; min-width: 0; padding: 0; border: 0 }
.choices { --pond-size: 4rem; display: grid; grid-template-columns: repeat(auto-fill, minmax(min(18rem, 100%), 1fr)); gap: 0.75rem; margin-top: 0.5rem }
.choice { display: flex; align-items: center; gap: 0.75rem; padding: 0.75rem; border: 1px solid var(--border); border-radius: var(--radius); background: var(--card); cursor: pointer }
.choice:hover { border-color: var(--primary) }
.choice:has(:checked) { border-color: var(--primary); box-shadow: 0 0 0 1px var(--primary) }
.choice input { order: 1; flex: none }
.closed { background: var(--muted) }
.closed :global(svg) { filter: grayscale(1); opacity: 0.6 }
.words { display: grid; flex: 1; justify-items: start; gap: 0.1rem; min-width: 0; overflow-wrap: anywhere }
.words strong { font-family: var(--font-heading); font-size: 1.1rem }
.words small { color: var(--muted-foreground) }
aside { --pond-size: 2.25rem }

@media (min-width: 56rem) {
  .planner { grid-template-columns: minmax(0, 1fr) 21rem }
  aside { position: sticky; top: 5rem }
}
