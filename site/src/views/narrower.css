.narrower { margin-block: -0.6rem -0.35rem }
.fold { display: flex; align-items: center; gap: 0.25rem; padding-block: 0.25rem; font-size: 0.875rem; color: var(--muted-foreground) }
.fold:hover { color: var(--foreground) }

.fields { display: grid; grid-template-columns: repeat(2, minmax(0, 1fr)); gap: 0.5rem 0.6rem; margin-top: 0.35rem }
label { grid-template-columns: minmax(0, 1fr); gap: 0.15rem; font-size: 0.8125rem }
input, select { width: 100%; min-width: 0; text-overflow: ellipsis }

.showing.is-set { display: flex; justify-content: space-between; align-items: center; gap: 0.75rem; margin-top: 0.6rem; padding: 0.4rem 0.5rem 0.4rem 0.8rem; border-radius: var(--radius); background: #ffffff0d; box-shadow: inset 0 0 0 1px #e9c46a66; font-size: 0.875rem }
p { margin: 0 }
.no-match { color: var(--gold) }
