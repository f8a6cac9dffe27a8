main {
  --tray-width: 27rem;
  display: grid;
  grid-template-columns: auto minmax(0, 1fr) var(--tray-width);
  height: 100dvh;
}

.sidebar {
  display: grid;
  grid-template-columns: 232px;
  align-content: start;
  gap: 1.25rem;
  padding: 1rem 1.25rem;
  border-right: 1px solid var(--rule);
  overflow-y: auto;
}

header { display: flex; align-items: center; gap: 0.7rem }
h1 { max-width: 7.2em; margin: 0; font-size: 1.15rem; line-height: 1.12; letter-spacing: -0.02em }
details { font-size: 0.8rem }
summary { color: var(--muted-foreground); font-weight: 400 }

.to-tray { display: none }

@media (width < 75rem) {
  main { --tray-width: 25rem }
}

/* Messages go beside the tray, and above the place where Stet says that a save has failed. */
@media (width >= 62rem) {
  main :global(.toasts) { --toasts-inset: auto calc(var(--tray-width) + 1rem) 4.5rem auto }
}

/* Where the tray no longer fits beside the gallery, it goes below, and a bar leads to it. */
@media (width < 62rem) {
  main { grid-template-columns: auto minmax(0, 1fr); height: auto }

  .to-tray {
    position: sticky;
    bottom: 0;
    z-index: 1;
    display: flex;
    grid-column: 1 / -1;
    min-height: 2.9rem;
    border-radius: 0;
  }
}

@media (width < 40rem) {
  main { grid-template-columns: minmax(0, 1fr) }
  .sidebar { grid-template-columns: minmax(0, 1fr); gap: 0.7rem; border-right: 0 }
  h1 { max-width: none }
  details { display: none }
}
