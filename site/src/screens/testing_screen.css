.coverage { min-width: 10rem; font-weight: 600 }

.result {
  display: flex;
  align-items: center;
  gap: 0.5rem;
  min-width: 9rem;
  padding: 0.3rem 0.5rem;
  border-radius: 6px;
  background: var(--tone-soft);
}

.result input { margin: 0 }
