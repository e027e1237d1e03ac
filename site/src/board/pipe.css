.pipe { fill: none; }
.grip { stroke: transparent; stroke-width: 20px; }
.wall, .core { pointer-events: none; }
.wall { stroke: var(--pipe-color, var(--curve)); stroke-width: var(--bore); }
.core { stroke: var(--board); stroke-width: calc(var(--bore) * 0.42); }

.depth-six { --bore: 3px; }
.depth-eight { --bore: 5px; }
.depth-ten { --bore: 7px; }
.depth-half { --bore: 10px; }

.alpha-opaque .core { stroke: none; }
.alpha-straight .core { stroke-dasharray: 4 4; }

.legend {
  display: flex;
  flex-wrap: wrap;
  gap: 0.2rem 1.75rem;
  padding: 0.4rem 1rem;
  font-size: 0.75rem;
  color: var(--muted-foreground);
}

.legend div { display: flex; gap: 0.7rem; }
.legend span { display: flex; align-items: center; gap: 0.3rem; white-space: nowrap; }
.colorless { --pipe-color: #98a1b3; }
