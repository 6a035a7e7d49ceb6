.nautilus { display: block; width: 100%; height: 100%; user-select: none; outline: none; -webkit-tap-highlight-color: transparent }
.body { stroke: #f3ead866; stroke-width: 1.5 }
.unlived { stroke: var(--deep); stroke-width: 2 }
.sheen, .rim, .rim-shadow { pointer-events: none }
.rim { fill: none; stroke: var(--ivory); stroke-width: 3.5; stroke-linecap: round }
.rim-shadow { fill: none; stroke: var(--deep); stroke-width: 8 }

/* The second half of a double click mustn't land on whatever is sliding past. */
.moving { pointer-events: none }

.names, .pearls { animation: surface 0.3s }
@keyframes surface { from { opacity: 0 } }

.farewell { font: italic 32px var(--font-heading); fill: var(--ivory); text-anchor: middle }
