.notes { white-space: pre-line }
.row { --gap: 0.375rem; margin-top: 0.375rem }
.setting { max-width: 100%; white-space: normal }
.neighbors { display: flex; flex-wrap: wrap; gap: 0.25rem 1rem }
