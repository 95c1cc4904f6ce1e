.preview {
  display: flex;
  flex-wrap: wrap;
  align-items: center;
  gap: 0.5rem;
  margin-bottom: 1rem;
  padding: 0.5rem 0.75rem;
  border: 1.5px dashed var(--ring);
  border-radius: var(--radius);
  background: var(--selected);
}

/* A plan can have hundreds of fixes, which mustn't cover the screen. */
.chips { display: flex; flex-wrap: wrap; gap: 0.5rem; max-height: 5.25rem; margin: -0.25rem; padding: 0.25rem; overflow-y: auto }

strong { display: flex; align-items: center; gap: 0.4em; color: var(--primary-text) }
button { max-width: 100%; white-space: normal }
