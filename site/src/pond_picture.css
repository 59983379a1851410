.pond-picture { width: var(--pond-size, 3rem); aspect-ratio: 1; flex: none }
.water { fill: #2f6f7a }
.ripple { fill: none; stroke: white; stroke-opacity: 0.16; stroke-width: 0.8 }
