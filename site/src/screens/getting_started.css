.sample {
  display: grid;
  justify-items: start;
  gap: 0.625rem;
  padding: 0.75rem;
  border-radius: var(--radius);
  background: var(--selected);
  font-size: 0.8125rem;
}

.sample button { background: var(--card) }
p, h1 { margin: 0 }

.steps { display: grid; gap: 1rem; max-width: 42rem; margin: 8vh auto 0; padding: 2rem }
.steps li { display: flex; flex-wrap: wrap; align-items: center; gap: 0.5rem 1rem }
.steps button { min-width: 11rem; justify-content: flex-start }
.steps span { flex: 1 1 14rem }
