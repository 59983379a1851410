.sheet { display: grid; gap: 1rem; width: min(38rem, 100%); margin-inline: auto }
.pass { --pond-size: 3.5rem; overflow: hidden; border: 1px solid var(--border); border-radius: 1rem; background: var(--card); overflow-wrap: anywhere }
header { margin: 0; display: flex; justify-content: space-between; align-items: center; gap: 1rem; padding: 1.5rem; background: #1d4561; color: white; print-color-adjust: exact }
header > div { display: grid; gap: 0.35rem }
h1, .eyebrow, .dealer { margin: 0; color: inherit }
.dealer { font-size: 1.1rem }
.seal { display: grid; flex: none; place-items: center; width: 3.75rem; height: 3.75rem; border: 3px double #fdf8ef; border-radius: 50%; background: #dc3d22; rotate: -12deg }
.seal :global(svg) { width: 1.9rem; height: 1.9rem }
.void header { background: #57534e }
.void .seal { background: transparent }
.body { padding: 1.25rem 1.5rem 1.5rem }
.note { padding-top: 1rem; border-top: 1px dashed var(--border) }

@media print { .actions { display: none } }
