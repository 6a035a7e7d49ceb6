.wraps { font-size: 0.8125rem; white-space: normal; overflow-wrap: anywhere }
.date { font-size: 0.8125rem; font-variant-numeric: tabular-nums }
.outcome-win { color: var(--sea) }
.outcome-draw { color: var(--sand) }
.outcome-loss { color: var(--coral) }
