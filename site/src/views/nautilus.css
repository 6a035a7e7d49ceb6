.nautilus { display: block; width: 100%; height: 100%; user-select: none; outline: none }
.body { stroke: #f3ead866; stroke-width: 1.5 }
.chamber { stroke: var(--deep); stroke-width: 2; stroke-linejoin: round; cursor: pointer; outline: none }
.chamber:focus-visible { stroke: white; stroke-width: 5 }

/* The second half of a double click mustn't land on whatever is sliding past. */
.moving .chamber { pointer-events: none }
.names { animation: surface 0.3s }
@keyframes surface { from { opacity: 0 } }

.unlived { stroke: var(--deep); stroke-width: 2 }
.sheen, .rim, .rim-shadow, .ending, text { pointer-events: none }
.rim { fill: none; stroke: var(--ivory); stroke-width: 4; stroke-linecap: round }
.rim-shadow { fill: none; stroke: var(--deep); stroke-width: 8 }
.ending { fill: none; stroke: var(--gold); stroke-width: 4 }
text { fill: #10202e; font-weight: 600; text-anchor: middle; dominant-baseline: central }
