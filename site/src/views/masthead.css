.masthead { display: flex; flex-wrap: wrap; align-items: center; gap: 0.5rem; padding: 1rem 1.5rem 0.5rem }
hgroup { flex: 1 1 20rem }
h1 { margin: 0; font-size: 1.75rem; font-weight: 500; color: var(--ivory) }
p { margin: 0; color: var(--muted-foreground) }
select { width: auto; min-width: 0 }

@media (max-width: 40rem) {
  .masthead { padding-inline: 1rem }
  p { font-size: 0.875rem }
  select { flex: 1 1 8rem }
}
