.swaps {
  padding: 0.3rem 0.4rem 0.7rem 0.75rem;
  border: 1px solid var(--rule);
  border-radius: 0.7rem;
  background: var(--sheet);
}

header { display: flex; align-items: center; justify-content: space-between }
h3 { margin: 0; font-size: 0.82rem }
ol { display: grid; gap: 0.45rem; margin: 0.2rem 0 0; padding: 0 }

li {
  display: grid;
  grid-template-columns: minmax(0, 3fr) minmax(0, 4fr) auto minmax(0, 5.5fr);
  align-items: center;
  gap: 0.4rem;
  font-size: 0.75rem;
  line-height: 1.15;
}

b { font-weight: 600; overflow-wrap: anywhere; white-space: pre-wrap }
.named { display: flex; align-items: center; gap: 0.3rem }
.to { display: flex; color: var(--muted-foreground) }
