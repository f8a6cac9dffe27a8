.bars {
  border: 1px solid var(--rule);
  border-radius: 0.7rem;
  box-shadow: 0 6px 16px -10px rgb(0 0 0 / 0.35);
  overflow: hidden;
}

.bar {
  display: flex;
  flex-wrap: wrap;
  align-items: center;
  gap: 16px;
  min-height: 46px;
  padding: 10px 16px;
}

.on-light { background: #ffffff; color: #2b2a28 }
.on-dark { background: #23252b; color: #e9eaee }
.bar :global(svg) { transition: filter 0.2s }
.squinting :global(svg) { filter: blur(1px) }

.controls {
  display: flex;
  flex-wrap: wrap;
  align-items: center;
  justify-content: space-between;
  gap: 0.5rem;
}

label {
  display: flex;
  align-items: center;
  gap: 0.45rem;
  margin: 0;
  font-size: 0.85rem;
  font-weight: 400;
}
