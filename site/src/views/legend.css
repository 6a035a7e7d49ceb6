.legend { display: flex; flex-wrap: wrap; justify-content: center; gap: 0.3rem 1.75rem; margin: 0; padding: 0; list-style: none; font-size: 0.8125rem; color: var(--muted-foreground) }
li { display: flex; align-items: center; gap: 0.45rem; margin: 0 }
.scale { width: 6rem; height: 0.55rem; border-radius: 1rem; background: linear-gradient(in oklab to right, var(--coral), var(--sand), var(--sea)) }
.lip { width: 1.25rem; height: 4px; background: var(--gold) }
