.pearl-list, ul { display: grid; grid-template-columns: minmax(0, 1fr); gap: 0.5rem }
.pearl-list { padding-top: 0.9rem }
p, li { margin: 0 }
ul { margin: 0; padding: 0; list-style: none }
li button { display: block; width: 100%; padding: 0.6rem 0.8rem; border-radius: var(--radius); background: #ffffff0d; text-align: start }
li button:hover { background: #ffffff1c }

.settings { display: grid; grid-template-columns: 1fr 1fr; gap: 1rem }
.settings label { gap: 0; font-size: 0.8125rem; color: var(--muted-foreground) }
.settings b { color: var(--foreground) }
.settings input { width: 100%; min-width: 0 }

.comparison { display: grid; gap: 0.3rem; overflow-wrap: anywhere }
.comparison small { color: var(--muted-foreground) }
.choice { display: grid; grid-template-columns: auto minmax(0, 1fr) auto auto; align-items: center; gap: 0.6rem }
