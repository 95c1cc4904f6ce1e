/* map/tokens.stet makes room for a token of this size, so change them together. */
.token {
  display: inline-grid;
  flex: none;
  place-items: center;
  width: 1.75em;
  height: 1.75em;
  border: 0.11em solid var(--tone);
  border-radius: 50%;
  background: var(--card);
  color: var(--tone);
}

.token :global(svg) { width: 1em; height: 1em }
.token[data-tone="maybe"] { border-style: dashed }
.token[data-tone="dim"] { border-color: var(--border) }
.token[data-tone="bad"] { border-radius: 0.45em; background: var(--tone); color: var(--card) }
