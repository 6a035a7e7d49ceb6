@import "stet/look";

@palette { color: #3fb8b4; gray: cool }

:root {
  --deep: #0a1626;
  --ivory: #f3ead8;
  --gold: #e9c46a;
  --coral: oklab(0.66 0.16 0.085);
  --sand: oklab(0.93 0.006 0.045);
  --sea: oklab(0.69 -0.12 -0.035);
  --line: #ffffff1f;
  --radius: 10px;
  background: var(--deep);
  --font-heading: "Iowan Old Style", "Palatino Linotype", Palatino, Georgia, serif;
}

.page.dark {
  --background: #0a1626;
  --card: #101f33;
  --popover: #14263d;
  --muted: #1a2d46;
  --secondary: #21374f;
  --accent: #21374f;
  --muted-foreground: #a3b3c7;
  --border: #28394f;
}

.page {
  display: grid;
  grid-template: auto minmax(0, 1fr) / minmax(0, 1fr) 26rem;
  height: 100dvh;
  min-height: 36rem;
  background: radial-gradient(70% 80% at 36% 48%, #15334d, var(--deep) 75%);
}


.stage {
  grid-area: 2 / 1;
  display: grid;
  grid-template: auto minmax(0, 1fr) auto / minmax(0, 1fr);
  gap: 0.25rem;
  padding: 0.25rem 1.5rem 1rem;
}

.panel {
  grid-area: 1 / 2 / 3;
  display: flex;
  flex-direction: column;
  gap: 1.25rem;
  padding: 1.4rem 1.5rem;
  overflow-y: auto;
  border-left: 1px solid var(--line);
  background: var(--card);
}

.panel > * { flex: none }
.panel tr { --row-background: var(--card) }
.panel tbody tr:hover { --row-background: var(--muted) }
.panel th { background: var(--card) }
.games-here :is(th, td):not(:first-child) { padding-inline-start: 0.3rem }
.games-here :is(th, td):not(:last-child) { padding-inline-end: 0.3rem }

/* The parts don't fit beside a next move's other figures, so their cell goes underneath. */
.comparing tr { display: grid; grid-template-columns: minmax(0, 1fr) 4.25rem 4.5rem 3.75rem; column-gap: 0.75rem; align-items: center; padding-top: 0.2rem; border-bottom: 1px solid var(--border); background: var(--row-background) }
.comparing :is(th, td) { height: auto; padding-inline: 0; border: 0; box-shadow: none }
.comparing th:last-child { position: absolute; width: 1px; padding: 0; overflow: hidden; clip-path: inset(50%) }
.comparing td:last-child { grid-column: 1 / -1; padding: 0 0 0.5rem }

.bead { width: 0.95rem; height: 0.95rem; border-radius: 50%; background: radial-gradient(circle at 36% 30%, white, #f6eef6 40%, #a9a3cb) }
.bead.black { background: radial-gradient(circle at 36% 30%, #d5d9f2, #4d4a78 30%, #14142b); box-shadow: 0 0 0 1px #ffffff80 }

@media (max-width: 62rem) {
  .page { display: block; height: auto; min-height: 100dvh }
  .panel { overflow: visible; border-left: 0; border-top: 1px solid var(--line) }
}

@media (max-width: 40rem) {
  .stage { padding-inline: 0.5rem }
  .panel { padding-inline: 1rem }
}
