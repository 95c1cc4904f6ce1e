/* All of a preview's look is here, including what it does to the page's header and scrolling. */
.preview {
  display: flex;
  flex-wrap: wrap;
  align-items: center;
  gap: 0.5rem;
  margin-bottom: 1rem;
  padding: 0.5rem 0.75rem;
  border: 1.5px dashed var(--ring);
  border-radius: var(--radius);
  background: var(--selected);
}

/* A plan can have hundreds of fixes, which mustn't cover the screen. */
.chips { display: flex; flex-wrap: wrap; gap: 0.5rem; max-height: 5.25rem; margin: -0.25rem; padding: 0.25rem; overflow-y: auto }

strong { display: flex; align-items: center; gap: 0.4em; color: var(--primary-text) }
button { max-width: 100%; white-space: normal }

/* The banner stays on the screen if there's room. --preview-pinned is how much that takes, for the
   panels that stay below it, and whatever has the focus is scrolled clear of it. */
:global(:root) { --preview-pinned: 0px }

@media (height >= 36rem) {
  .preview { position: sticky; top: 3.5rem; z-index: 5 }

  :global(:root:has(.preview)) {
    --preview-pinned: var(--preview-height, 0px);
    scroll-padding-top: calc(4.5rem + var(--preview-pinned));
  }
}

/* In a shorter window it scrolls away, so the header shows its badge in place of the page's name. */
:global(.brand .preview-badge) { display: none }

@media (height < 36rem) {
  :global(.shell:has(.preview) .preview-badge) { display: inline-flex }
  :global(.shell:has(.preview) .brand-name) { display: none }
}
