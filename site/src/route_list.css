ol { display: grid; gap: 0; margin: 0; padding: 0; list-style: none; counter-reset: stop }
li { position: relative; display: flex; align-items: center; gap: 0.75rem; margin: 0; padding-block: 0.5rem; counter-increment: stop; break-inside: avoid }
li div { display: grid; min-width: 0; overflow-wrap: anywhere }
strong { font-family: var(--font-heading); font-size: 1.1rem }

/* Each stop has its number, on a dotted path from the first to the last. */
li::before { content: counter(stop); z-index: 1; display: grid; flex: none; place-items: center; width: 1.6rem; height: 1.6rem; border: 2px solid var(--primary); border-radius: 50%; background: var(--card); font-size: 0.8rem; font-weight: 600 }
li::after { content: ""; position: absolute; inset-block: 0; inset-inline-start: calc(0.8rem - 1px); border-inline-start: 2px dotted var(--primary) }
li:first-child::after { top: 50% }
li:last-child::after { bottom: 50% }
