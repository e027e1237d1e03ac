.diagram {
  position: relative;
  display: grid;
  grid-template: minmax(0, 1fr) auto / minmax(0, 1fr);
  background: var(--board);
}

#board {
  position: relative;
  overflow: clip;
  background-image: radial-gradient(#ffffff14 1px, transparent 1.5px);
  background-size: 22px 22px;
  user-select: none;
}

.sheet { position: absolute; transform-origin: 0 0; }
.sheet > svg { position: absolute; width: 1px; max-width: none; height: 1px; overflow: visible; }
