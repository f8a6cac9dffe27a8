.caption {
  display: grid;
  padding-block: 0.1rem;
  line-height: 1.15;
  overflow-wrap: anywhere;
  white-space: pre-wrap;
}

small { color: var(--muted-foreground); font-size: 0.68rem; font-weight: 400 }
