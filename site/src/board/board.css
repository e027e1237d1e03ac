.diagram {
  position: relative;
  display: grid;
  grid-template: minmax(0, 1fr) auto / minmax(0, 1fr);
  background: var(--board);
}

#board {
  position: relative;
  overflow: clip;
  background-image: radial-gradient(#ffffff14 1px, transparent 1.5px);
  background-size: 22px 22px;
  cursor: grab;
  touch-action: none;
  user-select: none;
}

#board:focus-visible { outline: 2px solid var(--primary); outline-offset: -2px; }

.sheet { position: absolute; transform-origin: 0 0; }
.sheet > svg { position: absolute; width: 1px; max-width: none; height: 1px; overflow: visible; }

#board > p { position: absolute; inset: 45% 2rem auto; text-align: center; pointer-events: none; }

.adding { left: 0.6rem; }
.zoom { right: 0.6rem; }

.tray {
  position: absolute;
  top: 0.6rem;
  display: flex;
  border: 1px solid var(--edge);
  border-radius: var(--radius);
  background: var(--panel);
}

.loose { fill: none; stroke: white; stroke-width: 3; stroke-dasharray: 2 7; stroke-linecap: round; }

@media (max-width: 600px) {
  .adding :global(button) { gap: 0.2rem; padding-inline: 0.4rem; font-size: 0.9em; }
  .zoom { grid-area: 1 / 1 / 2 / 2; top: auto; bottom: 0.2rem; }
}
