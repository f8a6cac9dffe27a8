.export { width: min(46rem, calc(100vw - 1.5rem)); max-width: none; --code-max-height: 15rem }
.content { display: grid; grid-template-columns: minmax(0, 1fr); gap: 0.75rem }
.content > * { margin: 0 }

header { display: flex; align-items: center; justify-content: space-between }
h2 { color: inherit; font-size: 1.15rem; letter-spacing: -0.01em; text-transform: none }

.lineup {
  display: flex;
  flex-wrap: wrap;
  gap: 1rem;
  max-height: 7rem;
  padding: 1rem;
  border-radius: 0.7rem;
  background: var(--paper);
  overflow-y: auto;
}

.caution { color: var(--orange) }
.advice { margin: 0 0 0.75rem; color: var(--muted-foreground); overflow-wrap: anywhere }
footer { display: flex; justify-content: end; gap: 0.5rem }
