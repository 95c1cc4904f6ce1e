.setups { display: grid; gap: 0.625rem; min-width: 0 }
.setups > header { flex-wrap: wrap; gap: 0.25rem }

.setup {
  display: flex;
  flex-wrap: wrap;
  justify-content: space-between;
  align-items: center;
  gap: 0.5rem;
  width: 100%;
  height: 100%;
  padding: 0.75rem;
  background: var(--card);
  border: 1px solid var(--border);
  border-radius: var(--radius);
  color: inherit;
  text-align: start;
  text-decoration: none;
}

.setup:hover { border-color: var(--input) }
.setup[aria-pressed="true"] { border-color: var(--ring); box-shadow: inset 0 0 0 1.5px var(--ring) }
.setup strong { width: 100%; overflow-wrap: anywhere }
.setup small { color: var(--muted-foreground); font-size: 0.75rem }

/* One cell for each section. Only those that are passable or blocked are solid. */
.strip { display: flex; gap: min(2px, 0.4%); width: 100%; height: 0.625rem }
.strip i { flex: 1; border-radius: 2px; background: var(--tone) }
.strip [data-tone="good"] { background: var(--success-mark) }
.strip [data-tone="maybe"] { background: var(--tone-soft); box-shadow: inset 0 0 0 1.5px var(--tone) }
.strip [data-tone="unknown"] {
  background: repeating-linear-gradient(135deg, var(--warning-mark) 0 2px, var(--tone-soft) 2px 4px);
}
.strip [data-tone="dim"] { background: var(--accent) }

@media (width < 1100px) {
  ul { grid-auto-flow: column; grid-auto-columns: minmax(15.5rem, 1fr); overflow-x: auto; padding: 3px; margin: -3px }

  /* A browser doesn't scroll sideways to the focus if a sliver of it shows, so only the middle counts. */
  ul { scroll-padding-inline: 49% }
}
