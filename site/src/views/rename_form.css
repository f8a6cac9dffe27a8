form {
  display: grid;
  flex: 1;
  grid-template-columns: minmax(0, 1fr) auto auto;
  align-items: center;
  gap: 0.15rem;
  padding: 0.4rem 0.3rem 0.2rem 0.1rem;
  scroll-margin-block: 5rem 0.5rem;
}

p { grid-column: 1 / -1; margin: 0; overflow-wrap: anywhere }
.id { color: var(--muted-foreground); font-family: ui-monospace, monospace }
