.notes { white-space: pre-line }
.row { --gap: 0.375rem; margin-top: 0.375rem }
