.nautilus { display: block; width: 100%; height: 100%; user-select: none }
.body { stroke: #f3ead866; stroke-width: 1.5 }
.chamber { stroke: var(--deep); stroke-width: 2; stroke-linejoin: round }
.unlived { stroke: var(--deep); stroke-width: 2 }
.sheen, .rim, .rim-shadow, .ending, text { pointer-events: none }
.rim { fill: none; stroke: var(--ivory); stroke-width: 4; stroke-linecap: round }
.rim-shadow { fill: none; stroke: var(--deep); stroke-width: 8 }
.ending { fill: none; stroke: var(--gold); stroke-width: 4 }
text { fill: #10202e; font-weight: 600; text-anchor: middle; dominant-baseline: central }
