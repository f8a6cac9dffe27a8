section { display: grid; grid-template-columns: minmax(0, 1fr); gap: 0.6rem }

.verdict {
  display: flex;
  align-items: center;
  gap: 0.7rem;
  padding: 0.6rem 0.8rem;
  border-radius: 0.7rem;
  background: var(--orange-wash);
  color: var(--orange);
  box-shadow: inset 0 0 0 1px color-mix(in srgb, currentColor 22%, transparent);
  transition: background 0.3s, color 0.3s;
}

.verdict.is-clear { background: var(--green-wash); color: var(--green) }
.verdict > div { flex: 1; min-width: 0 }
.verdict p { margin: 0; font-size: 0.95rem; font-weight: 650 }
.sign { width: 1.4rem; height: 1.4rem }

select {
  width: auto;
  height: 1.5rem;
  min-height: 0;
  padding-block: 0;
  padding-left: 0;
  border: 0;
  background-color: transparent;
  box-shadow: none;
  font-size: 0.78rem;
}

option { background: var(--sheet) }

.clash {
  position: relative;
  display: grid;
  grid-template-columns: repeat(2, minmax(0, 1fr));
  gap: 1rem;
  padding: 0.75rem;
  border: 1px solid var(--rule);
  border-radius: 0.7rem;
  background: var(--sheet);
}

.half {
  display: flex;
  flex-direction: column;
  align-items: center;
  gap: 0.3rem;
  text-align: center;
  outline: none;
}

h3 { margin: 0; font-size: 0.82rem }

.held {
  display: flex;
  align-items: center;
  gap: 0.25rem;
  margin: 0;
  color: var(--blue);
  font-size: 0.72rem;
  line-height: 1.25;
}

.percent {
  position: absolute;
  top: 2.2rem;
  left: 50%;
  translate: -50%;
  margin: 0;
  color: var(--muted-foreground);
  font-size: 0.75rem;
  line-height: 1.15;
  text-align: center;
}

.percent b { display: block; color: var(--orange); font-size: 1.45rem; letter-spacing: -0.02em }
.note { margin: 0; color: var(--muted-foreground); font-size: 0.75rem; text-align: center }
.note b { color: var(--orange) }
