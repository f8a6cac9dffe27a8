.gallery {
  display: flex;
  flex-direction: column;
  min-width: 0;
  min-height: 0;
  background: var(--sheet);
}

header {
  display: flex;
  flex-wrap: wrap;
  align-items: center;
  gap: 0.35rem 1rem;
  padding: 1rem 1rem 0.35rem;
  border-bottom: 1px solid var(--rule);
}

.search { position: relative; flex: 1 1 16rem }

.lens {
  position: absolute;
  top: 50%;
  left: 0.8rem;
  translate: 0 -50%;
  color: var(--muted-foreground);
  pointer-events: none;
}

.field { width: 100%; height: 2.6rem; padding-left: 2.3rem }
.found { margin: 0; color: var(--muted-foreground); font-variant-numeric: tabular-nums }

/* It's as tall as Replace's banner, so that the tiles stay put when that takes its place. */
.legend {
  flex-basis: 100%;
  align-content: center;
  min-height: 2.4rem;
  margin: 0;
  color: var(--muted-foreground);
  font-size: 0.8rem;
}

.legend :global(svg) {
  display: inline;
  color: var(--orange);
  stroke-width: 3;
  vertical-align: middle;
}

/* The suggestions are one row, since a list would cover the best results. */
.search :global(.completions [role="listbox"]) {
  grid-auto-flow: column;
  justify-content: start;
  white-space: nowrap;
}

#results { flex: 1; padding: 0.75rem; overflow-y: auto; overflow-anchor: none }

ul {
  display: grid;
  grid-template-columns: repeat(auto-fill, minmax(5.2rem, 1fr));
  gap: 0.25rem;
  margin: 0;
  padding: 0;
  list-style: none;
}

.tile {
  position: relative;
  display: flex;
  flex-direction: column;
  align-items: center;
  justify-content: start;
  gap: 0.45rem;
  width: 100%;
  height: 5.7rem;
  padding: 0.9rem 0.25rem 0;
  border-radius: 0.7rem;
}

.tile:hover { background: var(--paper) }
.tile[aria-pressed="true"] { background: var(--blue-wash); color: var(--blue) }

.corner {
  position: absolute;
  top: 0.35rem;
  right: 0.35rem;
  width: 0.85rem;
  height: 0.85rem;
  stroke-width: 3;
}

.risk { right: auto; left: 0.35rem; color: var(--orange) }

.name {
  color: var(--muted-foreground);
  font-size: 0.7rem;
  line-height: 1.15;
  text-align: center;
  white-space: normal;
}

@media (width < 62rem) {
  .gallery { min-height: 70dvh; contain: size }
}
