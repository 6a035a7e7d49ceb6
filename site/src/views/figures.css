.score { display: inline-block; min-width: 3.3em; padding: 0.1em 0.4em; border-radius: 1em; color: var(--deep); text-align: center; font-variant-numeric: tabular-nums }
.results-bar { display: flex; gap: 2px; height: 0.5rem; min-width: 4rem; border-radius: 1rem; overflow: hidden }
.won { background: var(--sea) }
.drawn { background: var(--sand) }
.lost { background: var(--coral) }
