.side-picker { display: grid; gap: 0.6rem }
.segmented { display: flex; width: 100% }
.segmented button { flex: 1 1 auto; padding-inline: 0.4rem }
.segmented button[aria-pressed="true"] { background: var(--ivory); color: var(--deep) }
.left-out { margin: 0; font-size: 0.875rem; color: var(--gold) }
