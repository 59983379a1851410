figure { display: grid; grid-template-columns: fit-content(30%) minmax(0, 1fr); gap: 1rem; margin-inline: 0; overflow-x: auto }
figure > svg { overflow: visible }
.names { display: grid; font-family: var(--font-heading); font-weight: 600 }
.names span { overflow: hidden; text-overflow: ellipsis; white-space: nowrap }
.lane { color: var(--traced) }
.lane.source { color: var(--quarantined) }
.lane circle { fill: currentColor }
.lane .ring { fill: var(--background); stroke: currentColor; stroke-width: 3 }
.lane text { fill: var(--foreground); font-size: 0.8rem; text-anchor: end }
.clear { stroke: var(--muted-foreground); stroke-width: 2; stroke-dasharray: 0 7; stroke-linecap: round }
.exposed { stroke: currentColor; stroke-width: 6; stroke-linecap: round; opacity: 0.55 }
.arrow { overflow: visible; fill: var(--foreground) }
.arrow line { stroke: var(--foreground); stroke-width: 1.5 }
