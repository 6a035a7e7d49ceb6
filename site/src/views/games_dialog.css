.games-dialog { width: 48rem; max-width: calc(100vw - 1rem); --code-min-height: 12rem; --code-max-height: 36dvh }
h2, p, dl, dd, ul { margin: 0 }
.formats { display: grid; grid-template-columns: auto 1fr; gap: 0.3rem 1rem; align-items: baseline; font-size: 0.875rem }
.formats dd { color: var(--muted-foreground) }
.remark { font-size: 0.875rem; overflow-wrap: anywhere }
.verdict ul { margin-top: 0.5rem; padding: 0; list-style: none; font-size: 0.875rem; max-height: 4.5lh; overflow-y: auto }
footer { flex: none; display: flex; flex-wrap: wrap; gap: 0.5rem }

/* What doesn't fit scrolls above the buttons. The padding leaves room for a focus ring. */
.games-dialog[open], .frame, .contents { display: flex; flex-direction: column; flex-wrap: nowrap; min-height: 0 }
.contents { margin: -0.25rem; padding: 0.25rem; overflow-y: auto }
.contents > * { flex: none }

@media (max-width: 40rem) {
  .games-dialog { --code-min-height: 7rem; --code-max-height: 22dvh }
  .formats { grid-template-columns: 1fr }
  footer { display: grid; grid-template-columns: 1fr 1fr }
  footer .end { margin: 0 }
}
