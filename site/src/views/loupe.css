.loupe {
  position: fixed;
  z-index: 2;
  left: clamp(0.5rem, var(--x) + 1.25rem, 100vw - 17.5rem);
  top: min(var(--y) + 1.25rem, 100vh - 9.5rem);
  display: grid;
  gap: 0.4rem;
  width: 17rem;
  padding: 0.75rem 0.9rem;
  border: 1px solid var(--line);
  border-radius: var(--radius);
  background: var(--popover);
  box-shadow: 0 8px 30px #0008;
  overflow-wrap: anywhere;
  pointer-events: none;
}

p { display: flex; justify-content: space-between; align-items: center; margin: 0 }

/* A finger unfurls what it touches, and the summary then has the same figures. */
@media (hover: none) and (pointer: coarse) {
  .loupe { display: none }
}
