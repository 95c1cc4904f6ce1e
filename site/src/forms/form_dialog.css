.record-form { width: min(38rem, 100vw - 1.5rem); max-width: none }
h2, form :global(.alert) { margin: 0 }
.picker { display: grid; gap: 0.375rem }
.delete { margin-inline-end: auto }
