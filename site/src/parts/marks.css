.mark {
  display: inline-flex;
  align-items: center;
  gap: 0.3em;
  color: var(--tone);
  font-size: 0.8125rem;
  font-weight: 600;
  white-space: nowrap;
}

.pip {
  display: inline-grid;
  flex: none;
  place-items: center;
  width: 1.75em;
  height: 1.75em;
  border: 0.11em solid var(--tone);
  border-radius: 50%;
  background: var(--card);
  color: var(--tone);
}

.pip :global(svg) { width: 1em; height: 1em }
.pip[data-tone="maybe"] { border-style: dashed }
.pip[data-tone="dim"] { border-color: var(--border) }
.pip[data-tone="bad"] { border-radius: 0.45em; background: var(--tone); color: var(--card) }
