.fields { display: flex; flex-wrap: wrap; gap: 1rem }
.fields > :global(div) { flex: 1 1 11rem }
.fields > :global(div:last-child) { flex-grow: 3 }
footer { align-items: center }
footer p { flex: 1 1 16rem; max-width: none; margin: 0 }
