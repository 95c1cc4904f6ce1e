.coverage { min-width: 10rem; font-weight: 600 }

.result {
  display: flex;
  align-items: center;
  gap: 0.5rem;
  min-width: 9rem;
  padding: 0.3rem 0.5rem;
  border-radius: 6px;
  background: var(--tone-soft);
}

.result input { margin: 0 }

/* The names stay in view, in a column that's 9rem wide whenever the grid scrolls. A browser doesn't
   scroll to a tick if any of it shows, so each side also allows for a whole one. */
.ticks { scroll-padding-inline: 11rem 2rem }

/* The names also take the grid's own padding, or the ticks would show there as they scroll by. */
@media (width > 48rem) {
  .ticks { padding-inline-start: 0 }
  .ticks :global(tr > :first-child) { padding-inline-start: 0.625rem }
}
