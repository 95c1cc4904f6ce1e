.trace {
  display: grid;
  grid-template-columns: 15.5rem minmax(0, 1fr) clamp(21rem, 26vw, 25rem);
  align-items: start;
  gap: 1rem;
}

.choices, .map-panel { display: grid; grid-template-columns: minmax(0, 1fr); gap: 0.625rem }
.map-panel > header { display: flex; justify-content: space-between; align-items: center; gap: 1rem }
.map-panel h1 { margin: 0; font-size: 1.25rem }
.map-panel > header button { flex: none }

@media (width < 1100px) {
  .trace { grid-template-columns: minmax(0, 1fr) 20rem }
  .choices { grid-column: 1 / -1 }
}

@media (width < 800px) {
  .trace { grid-template-columns: minmax(0, 1fr) }
}

/* The panel stays beside a long map as that's scrolled, and below any preview's banner. */
@media screen and (width >= 800px) {
  .trace > :global(.side-panel) {
    position: sticky;
    top: calc(var(--look-bars) + var(--clearance));
    max-height: calc(100dvh - var(--look-bars) - var(--clearance) - 1rem);
    overflow-y: auto;
  }

  .trace { --clearance: calc(var(--preview-pinned) + 1rem) }
}
