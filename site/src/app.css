main { display: grid; grid-template-columns: auto minmax(0, 1fr) 27rem; height: 100dvh }

.sidebar {
  display: grid;
  grid-template-columns: 232px;
  align-content: start;
  gap: 1.25rem;
  padding: 1rem 1.25rem;
  border-right: 1px solid var(--rule);
  overflow-y: auto;
}

header { display: flex; align-items: center; gap: 0.7rem }
h1 { max-width: 7.2em; margin: 0; font-size: 1.15rem; line-height: 1.12; letter-spacing: -0.02em }
details { font-size: 0.8rem }
summary { color: var(--muted-foreground); font-weight: 400 }
