.pick { display: flex; flex: 1; align-items: center; gap: 0.3rem; min-width: 0; font-size: 0.75rem }

.pin { display: flex; flex: none; color: var(--blue) }
.pin :global(svg) { fill: currentColor }

.tool {
  display: grid;
  flex: none;
  place-content: center;
  width: 1.5rem;
  height: 1.8rem;
  margin-left: -0.3rem;
  color: var(--muted-foreground);
  scroll-margin-block: 5rem;
}

.tool:hover { color: var(--foreground) }

/* Remove is next to the menu, so a finger needs more room. */
@media (pointer: coarse) {
  .tool { width: 2.1rem; height: 2.4rem }
}
