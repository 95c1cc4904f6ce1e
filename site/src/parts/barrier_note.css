.note { display: flex; align-items: flex-start; gap: 0.625rem }
.note > div { display: grid; flex: 1; gap: 0.125rem; min-width: 0 }
.note small { color: var(--muted-foreground) }
.note p { margin: 0 }
