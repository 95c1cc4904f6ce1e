/* What several screens share. A view's own rules are in the .css file beside it. */
@import "stet/look";

/* ---- Colors ---- */

@palette { color: #5440c8 }

:root {
  --radius: 10px;
  --canvas: light-dark(#f6f5fa, #121116);
}

/* Each standing and verdict has a tone. An icon and a word always go with it, so nothing on the
   page depends on telling colors apart. */
[data-tone="good"] { --tone: var(--success); --tone-soft: var(--success-soft) }
[data-tone="maybe"] { --tone: light-dark(#1d5fb0, #8fbcf7); --tone-soft: light-dark(#e9f2fe, #17273c) }
[data-tone="unknown"] { --tone: var(--warning); --tone-soft: var(--warning-soft) }
[data-tone="bad"] { --tone: var(--destructive); --tone-soft: var(--destructive-soft) }
[data-tone="dim"] { --tone: var(--muted-foreground); --tone-soft: var(--secondary) }

/* ---- The page and its frame ---- */

body { background: var(--canvas) }
:root:has(:modal) { overflow: hidden }
[tabindex="-1"]:focus { outline: none }

.shell > header { padding-inline: max(1.25rem, (100% - 94rem) / 2 + 1.25rem) }
.shell > main { width: 100%; max-width: 94rem; margin-inline: auto; padding: 1rem 1.25rem 3rem }
.shell > main > .alert { margin: 0 0 1rem }

@media (width < 800px) {
  .shell > header, .shell > main { padding-inline: 0.75rem }
}

/* ---- A screen's title and columns ---- */

.screen-title { display: flex; flex-wrap: wrap; justify-content: space-between; align-items: center; gap: 0.75rem }
.screen-title h1 { margin: 0; font-size: 1.5rem }
.screen-title p { margin: 0.125rem 0 0; color: var(--muted-foreground) }
.screen-title button { background: var(--card); box-shadow: 0 0 0 1px var(--border) }
.screen-title select { width: auto; max-width: 100% }

.reading-width { max-width: 72rem; margin-inline: auto }

.with-aside {
  display: grid;
  grid-template-columns: minmax(0, 1fr) 17rem;
  align-items: start;
  gap: 1.5rem;
  max-width: 72rem;
  margin-inline: auto;
}

@media (width >= 1100px) {
  .with-aside > aside { position: sticky; top: calc(var(--look-bars) + max(4rem, var(--preview-pinned) + 1rem)) }
}

@media (width < 1100px) {
  .with-aside { grid-template-columns: minmax(0, 1fr) }
  .with-aside > aside { order: -1 }
}

/* ---- Panels ---- */

.panel {
  background: var(--card);
  border: 1px solid var(--border);
  border-radius: calc(var(--radius) + 4px);
  padding: 1rem;
  min-width: 0;
  overflow-wrap: anywhere;
}

@media (width < 800px) {
  .panel { padding: 0.75rem }
}

/* The panel beside the map, which shows a setup's findings or one section. */
.side-panel, .side-panel > section { display: grid; grid-template-columns: minmax(0, 1fr) }
.side-panel { gap: 1.25rem }
.side-panel > section { gap: 0.5rem }
.side-panel p { margin: 0 }

.banner {
  display: grid;
  gap: 0.25rem;
  padding: 0.875rem 1rem;
  border-radius: var(--radius);
  background: var(--tone-soft);
}

.banner h2 { margin: 0; font-size: 1rem }
.shell .banner .tone-label { font-size: 1.375rem; font-weight: 700 }
.banner .tone-label svg { width: 1em; height: 1em }

/* ---- Lists, rows and text ---- */

.bare-list {
  display: grid;
  gap: var(--gap, 0.5rem);
  margin: 0;
  padding: 0;
  list-style: none;
}

.bare-list > li { margin: 0; min-width: 0 }
.bare-list.tight { --gap: 0.25rem }
.bare-list.loose { --gap: 0.875rem }

.spread { display: flex; justify-content: space-between; align-items: center; gap: 0.75rem }
.tools { --gap: 0.25rem; flex-wrap: nowrap }
button.link { text-align: start; white-space: normal }

.eyebrow {
  margin: 0;
  color: var(--muted-foreground);
  font-size: 0.75rem;
  font-weight: 650;
  letter-spacing: 0.05em;
  text-transform: uppercase;
}

/* ---- Toasts ---- */

/* One edit can call for hundreds of retests, and its toast names them all. */
.toast > :not(button) { max-height: 30dvh; overflow-y: auto }

/* A toast would cover a form's buttons, so it goes above the form, which makes room for it. */
.shell:has(.record-form) .toasts { --toasts-inset: 0.5rem 0.75rem auto auto }
.shell:has(.record-form) .toast > :not(button) { max-height: 3lh }
.shell:has(.toast) .record-form { top: 5.5rem; max-height: calc(100dvh - 7.5rem) }
