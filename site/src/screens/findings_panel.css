.unlocks { color: var(--primary-text); font-weight: 600 }
.row { --gap: 0.375rem; margin-top: 0.25rem }
.banner a { justify-self: start }
