.chamber { stroke: var(--deep); stroke-width: 2; stroke-linejoin: round; cursor: pointer; outline: none; transition: fill-opacity 0.15s }
.chamber.dim { fill-opacity: 0.5 }
.chamber:focus-visible { stroke: white; stroke-width: 5 }
.ending { fill: none; stroke: var(--gold); stroke-width: 5; pointer-events: none }
text { fill: #10202e; font-weight: 600; text-anchor: middle; dominant-baseline: central; pointer-events: none }
