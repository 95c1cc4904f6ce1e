.record-form { width: min(38rem, 100vw - 1.5rem); max-width: none }
h2, form :global(.alert) { margin: 0 }
.picker { display: grid; gap: 0.375rem }
.delete { margin-inline-end: auto }

/* Only the fields scroll, so the buttons are always in view and never lie over one. */
.record-form[open], form { display: flex; flex-direction: column; min-height: 0 }
form > .alert { flex: none; max-height: 20dvh; overflow-y: auto }
footer { margin-top: 0 }

.fields {
  position: relative;
  display: grid;
  gap: inherit;
  min-height: 3.5rem;
  overflow-y: auto;
  /* These leave room for a focus ring, and for all of a text area whose first line is shown. */
  margin: -0.375rem;
  padding: 0.375rem;
  scroll-padding-block: min(4.5rem, 40%);
  /* A shadow shows that there's more below. The first layer scrolls over it at the end. */
  background:
    linear-gradient(var(--popover), var(--popover)) bottom / 100% 0.75rem no-repeat local,
    radial-gradient(farthest-side at bottom, #8886, transparent) bottom / 100% 0.75rem no-repeat;
}
