.trail { display: flex; align-items: start; gap: 0.5rem }
.trail > span { align-self: center }
ol { display: flex; flex-wrap: wrap; gap: 0.25rem 0; margin: 0; padding: 0.2rem 0; list-style: none; max-height: 4.6rem; overflow-y: auto }
li { display: flex; align-items: center; margin: 0; min-width: 0 }
li + li::before { content: "›"; padding: 0 0.3rem; color: var(--muted-foreground) }
li button { padding: 0.25rem 0.7rem; border-radius: 1rem; background: #ffffff12; font-weight: 600; overflow-wrap: anywhere }
li button:hover { background: #ffffff2b }
li button[aria-current] { background: var(--ivory); color: var(--deep) }
