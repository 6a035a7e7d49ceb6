.periods { display: grid; grid-template-columns: repeat(3, minmax(0, 1fr)); gap: 0.5rem; margin: 0; font-size: 0.8125rem; line-height: 1.35 }
.periods > div { display: grid; grid-template: 1.55em auto / auto 1fr; column-gap: 0.4rem; align-items: center; justify-items: start }
dt { margin: 0; font-weight: 400 }
dd { display: contents }
.count { grid-area: 2 / 1 / 3 / 3; color: var(--muted-foreground) }
