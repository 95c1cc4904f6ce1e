.frame { container-type: inline-size }

/* The page is scrolled to a focused section at once, so the map can't still be gliding there. */
.frame:has(.node:focus) :global(.zoomable-picture) { transition: none }

/* A wide map is only a strip, so it's centered in a space that's tall enough to zoom in on. */
.fitted {
  --fitted-height: calc(100cqw * var(--map-height) / var(--map-width));
  --spare: calc((16rem - var(--fitted-height)) / 2);
  box-sizing: content-box;
  width: 100cqw;
  height: var(--fitted-height);
  /* The bottom also leaves room for the zoom buttons. */
  padding-block: max(0px, var(--spare)) max(2rem, var(--spare));
}

/* --unit is the size of one of the layout's units, before the map is scaled to fit. */
.map {
  --unit: calc(100cqw * var(--oversize) / var(--map-width));
  position: relative;
  width: calc(100cqw * var(--oversize));
  scale: calc(1 / var(--oversize));
  transform-origin: top left;
}

.map > svg { display: block; width: 100%; height: auto }

.wire { color: var(--input); transition: color 300ms }
.wire .line { fill: none; stroke: currentColor; stroke-width: 2 }
.wire .head { fill: currentColor }
.wire[data-crossing="open"] { color: var(--success-mark) }
.wire[data-crossing="open"] .line { stroke-width: 2.75 }
.wire[data-crossing="unconfirmed"] { color: light-dark(#3f7fd0, #8fbcf7) }
.wire[data-crossing="unconfirmed"] .line { stroke-dasharray: 6 4 }
.wire[data-crossing="barred"] { color: var(--destructive) }
.wire:is([data-crossing="barred"], [data-crossing="not_reached"]) .line {
  stroke-dasharray: 0.1 5;
  stroke-linecap: round;
}

/* tokens.stet works out its sizes from this font size, so change them together. */
.placed {
  position: absolute;
  left: calc((var(--x) - var(--width) / 2) * var(--unit));
  top: calc((var(--y) - var(--height) / 2) * var(--unit));
  width: calc(var(--width) * var(--unit));
  height: calc(var(--height) * var(--unit));
  font-size: calc(14.5 * var(--unit));
}

/* Where there's no room for every token, a barrier that's in the way is on top. So nothing that
   holds one may have a transform, or anything else that would stack its tokens together. */
.placed :global(.token[data-tone="bad"]) { z-index: 1 }

.node {
  display: flex;
  flex-direction: column;
  justify-content: center;
  align-items: flex-start;
  gap: 0.15em;
  min-height: 0;
  padding: 0 0.6em;
  border: max(1px, 0.11em) solid var(--tone);
  border-radius: 0.7em;
  background-color: var(--tone-soft);
  color: var(--foreground);
  line-height: 1.15;
  text-align: start;
  white-space: normal;
}

/* When another setup is chosen, its colors run down the map a row at a time. */
@media (prefers-reduced-motion: no-preference) {
  .node { transition: background-color 250ms, border-color 250ms; transition-delay: calc(var(--row) * 40ms) }
}

.node[data-tone="maybe"], .node[data-tone="unknown"] { border-style: dashed }
.node[data-tone="unknown"] {
  background-image: repeating-linear-gradient(
    135deg,
    color-mix(in srgb, var(--warning-mark) 14%, transparent) 0 0.3em,
    transparent 0.3em 0.7em
  );
}
.node[data-tone="dim"] { border-color: var(--border); color: var(--muted-foreground) }
.node:hover { box-shadow: 0 0.15em 0.7em color-mix(in srgb, var(--tone) 35%, transparent) }
.node[aria-pressed="true"] { box-shadow: 0 0 0 0.15em var(--card), 0 0 0 0.35em var(--ring) }
.node :global(.tone-label) { font-size: 0.85em }
.node :global(.tone-label svg) { width: 1.1em; height: 1.1em }

.name {
  display: -webkit-box;
  -webkit-box-orient: vertical;
  -webkit-line-clamp: 2;
  overflow: hidden;
  overflow-wrap: anywhere;
  font-weight: 600;
}

.name :global(svg) { display: inline; width: 0.95em; height: 0.95em; margin-inline-end: 0.3em; vertical-align: -0.12em }

/* tokens.stet makes room for these gaps, offsets and sizes, so change them together. */
.corner, .on-wire { display: flex; justify-content: center; align-items: center; gap: 0.15em }
.corner { position: absolute; top: -1.1em; right: -0.35em; font-size: 0.92em }
.more { padding: 0 0.3em; border-radius: 1em; background: var(--card); font-size: 0.85em; font-weight: 600 }

.legend {
  display: flex;
  flex-wrap: wrap;
  gap: 0.25rem 1rem;
  margin: 0;
  padding: 0;
  color: var(--muted-foreground);
  font-size: 0.75rem;
  list-style: none;
}

.legend li { display: flex; align-items: center; gap: 0.4em; margin: 0 }

/* On a phone, a section's standing shrinks to its icon, which leaves room for a larger name.
   tokens.stet works out a corner's size from this font size, so change them together. */
@container (width < 440px) {
  .node { padding: 0 0.3em; font-size: calc(20 * var(--unit)) }
  .corner:has(.more) { font-size: 0.75em }
  .node :global(.tone-label) { position: absolute; top: -0.75em; left: -0.4em; width: 1.3em; overflow: hidden; border-radius: 50%; background: var(--card) }
  .node :global(.tone-label svg) { flex: none; width: 1.3em; height: 1.3em }
}
