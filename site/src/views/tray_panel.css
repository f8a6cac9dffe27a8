aside {
  display: grid;
  grid-template-columns: minmax(0, 1fr);
  grid-auto-rows: max-content;
  gap: 0.9rem;
  padding: 0 1.25rem 1.5rem;
  border-left: 1px solid var(--rule);
  overflow-y: auto;
  outline: none;
}

header {
  position: sticky;
  top: 0;
  z-index: 2;
  display: flex;
  align-items: center;
  gap: 0.15rem;
  margin-bottom: -0.6rem;
  padding: 1rem 0 0.6rem;
  background: var(--paper);
}

h2 { flex: 1 }
.primary { margin-left: 0.5rem }
.alert { margin: 0 }

.picks { gap: 0.3rem }

.picks > :global(li) {
  gap: 0;
  max-width: 100%;
  padding: 0;
  border: 1px solid var(--rule);
  border-radius: 0.5rem;
  background: var(--sheet);
}

.picks > :global(li:has(.clashing)) {
  border-color: color-mix(in srgb, var(--orange) 35%, transparent);
  background: var(--orange-wash);
}

.picks > :global(li:has(form)) { width: 100% }

@media (width < 62rem) {
  aside {
    grid-column: 1 / -1;
    padding-inline: max(1rem, 50% - 16rem);
    border-left: 0;
    overflow: visible;
  }
}
