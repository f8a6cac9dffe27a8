.facets { display: grid; gap: 1.1rem }
fieldset { display: grid; gap: 0; margin: 0; padding: 0; border: 0; align-content: start }
legend { padding: 0; margin-bottom: 0.3rem }

label {
  display: flex;
  align-items: center;
  gap: 0.55rem;
  margin: 0;
  padding: 0.2rem 0;
  font-weight: 400;
  cursor: pointer;
}

input { margin: 0 }

.count {
  margin-inline-start: auto;
  color: var(--muted-foreground);
  font-size: 0.78rem;
  font-variant-numeric: tabular-nums;
}

/* On a phone the facets are one row of chips, which scrolls sideways. */
@media (width < 40rem) {
  .facets { display: flex; margin-inline: -1.25rem; padding-inline: 1.25rem; overflow-x: auto }
  fieldset { display: flex; flex: none; flex-flow: row nowrap; gap: 0.3rem }
  label {
    padding: 0.35rem 0.6rem;
    border: 1px solid var(--rule);
    border-radius: 0.5rem;
    background: var(--sheet);
  }
}
