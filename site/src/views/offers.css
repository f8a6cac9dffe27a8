p { margin: 0; color: var(--muted-foreground); font-size: 0.72rem; line-height: 1.25 }
.offers { display: flex; flex-wrap: wrap; justify-content: center; gap: 0.25rem }

.offer {
  position: relative;
  display: grid;
  place-content: center;
  width: 2.2rem;
  height: 2.2rem;
  border: 1px solid var(--rule);
  border-radius: 0.5rem;
}

.inexact { border: 1px dashed var(--muted-foreground) }

.unequal {
  position: absolute;
  top: -0.3rem;
  right: -0.2rem;
  width: 0.75rem;
  height: 0.75rem;
  border-radius: 0.2rem;
  background: var(--sheet);
  color: var(--orange);
  stroke-width: 3;
}

.offer:hover, .offer:focus-visible {
  border-color: var(--green);
  background: var(--green-wash);
  color: var(--green);
}
