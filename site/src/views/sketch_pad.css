section { display: grid; gap: 0.4rem; align-content: start }
header { display: flex; align-items: center }
h2 { flex: 1 }

.frame {
  position: relative;
  border: 1px solid var(--rule);
  border-radius: 0.8rem;
  background: radial-gradient(var(--rule) 1px, transparent 1.4px) center / 16px 16px, var(--sheet);
  overflow: hidden;
  user-select: none;
}

#pad { display: block; width: 100%; height: 230px; cursor: crosshair; touch-action: none }

#pad path {
  fill: none;
  stroke: var(--blue);
  stroke-width: 6;
  stroke-linecap: round;
  stroke-linejoin: round;
}

.hint {
  position: absolute;
  inset: 0;
  display: grid;
  place-content: center;
  justify-items: center;
  gap: 0.5rem;
  margin: 0;
  padding: 2rem;
  color: var(--muted-foreground);
  font-size: 0.85rem;
  text-align: center;
  pointer-events: none;
}

.doodles {
  display: flex;
  align-items: center;
  gap: 0.3rem;
  margin: 0;
  color: var(--muted-foreground);
  font-size: 0.8rem;
  white-space: nowrap;
}

.doodles button { flex: 1; padding-inline: 0.4rem }

@media (width < 40rem) {
  #pad { height: 200px }
}
