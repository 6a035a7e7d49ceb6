.summary { display: grid; gap: 0.45rem }
h2, p { margin: 0 }
h2 { font-size: 1.15rem; font-weight: 500; overflow-wrap: anywhere }
.headline { color: var(--muted-foreground) }
.headline strong { font: 500 2.6rem / 1 var(--font-heading); color: var(--ivory) }
.headline b { color: var(--foreground) }
.results { font-size: 0.875rem; color: var(--muted-foreground) }
.ended { color: var(--gold) }

.habit { display: grid; grid-template-columns: minmax(0, 1fr) auto; gap: 0.2rem 0.75rem; margin-top: 0.4rem; padding: 0.6rem 0.8rem; border-radius: var(--radius); background: #ffffff0d; text-align: start }
.habit:hover { background: #ffffff1c }
.habit small, .habit .figures { font-size: 0.8125rem; color: var(--muted-foreground) }
.habit .figures { grid-area: 1 / 2 }
.habit .moves { grid-area: 2 / 1 / 3 / 3; font-weight: 600; overflow: hidden; display: -webkit-box; -webkit-box-orient: vertical; -webkit-line-clamp: 2 }
