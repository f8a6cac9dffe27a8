.replacing {
  display: flex;
  flex-basis: 100%;
  align-items: center;
  gap: 0.6rem;
  min-height: 2.4rem;
  padding: 0.15rem 0.3rem 0.15rem 0.75rem;
  border-radius: 0.7rem;
  background: var(--blue-wash);
  color: var(--blue);
}

p { flex: 1; margin: 0; overflow-wrap: anywhere; white-space: pre-wrap }
