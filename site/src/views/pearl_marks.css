.pearl { cursor: pointer }
path { fill: none; pointer-events: none }
.thread { stroke: white; stroke-width: 3.2; stroke-linecap: round; stroke-dasharray: 0 5.5 }
.thread-shadow { stroke: var(--deep); stroke-width: 5.5 }
circle { stroke: #ffffffb0; stroke-width: 1; transform-box: fill-box; transform-origin: center; transition: scale 0.15s }
circle.white { stroke: var(--deep); stroke-width: 1.5; filter: drop-shadow(0 0 5px white) }
.pearl:hover circle { scale: 1.25 }
