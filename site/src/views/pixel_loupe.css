.loupe {
  display: block;
  flex: none;
  width: 80px;
  height: 80px;
  padding: 4px;
  box-sizing: content-box;
  border-radius: 0.5rem;
  background: var(--paper);
  shape-rendering: crispEdges;
}

.shared { fill: light-dark(#7c776e, #9a958b) }
.own { fill: light-dark(#f0560a, #ff8a47) }
