.tone-label {
  display: inline-flex;
  align-items: center;
  gap: 0.3em;
  color: var(--tone);
  font-size: 0.8125rem;
  font-weight: 600;
  white-space: nowrap;
}
