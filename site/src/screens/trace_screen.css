.trace {
  display: grid;
  grid-template-columns: 15.5rem minmax(0, 1fr) clamp(21rem, 26vw, 25rem);
  align-items: start;
  gap: 1rem;
}

.map-panel { display: grid; grid-template-columns: minmax(0, 1fr); gap: 0.5rem }
.map-panel > header { display: flex; justify-content: space-between; align-items: center; gap: 1rem }
.map-panel h1 { margin: 0; font-size: 1.25rem }
.choices { display: grid; grid-template-columns: minmax(0, 1fr); gap: 0.75rem }
