.bench { display: grid; gap: 0.5rem; padding: 0.6rem 1rem; border-top: 1px solid var(--edge); }
header { display: flex; flex-wrap: wrap; align-items: center; gap: 0.3rem 0.6rem; }
h2, p { margin: 0; font-size: 1em; }
select { width: auto; max-width: 12rem; }

#verdict { display: flex; flex-wrap: wrap; gap: 0 1rem; margin-inline-start: auto; }
.good { color: var(--good); }
.hidden-fault { color: var(--fault); overflow-wrap: anywhere; }
.too-dark { color: #6cb4ff; }
.too-bright { color: #ffb347; }

.figures { display: grid; grid-template-columns: repeat(4, minmax(0, 1fr)); gap: 0.75rem; }
.figures :global(figure) { margin: 0; }

.figures :global(figcaption) {
  display: flex;
  justify-content: space-between;
  gap: 0 0.4rem;
  margin-top: 0.25rem;
  font-size: 0.86em;
  font-variant-numeric: tabular-nums;
  white-space: nowrap;
}

.figures :global(strong) { color: var(--foreground); }
.frame { position: relative; cursor: crosshair; }
.frame svg { position: absolute; inset: 0; width: 100%; height: 100%; }
circle { fill: none; stroke: #ff3dc4; stroke-width: 0.6; }

/* A caption that wrapped only for long readings would move the swatches under the pointer. */
@media (max-width: 1200px) {
  .figures :global(figcaption) { flex-direction: column; }
}

@media (max-width: 700px) {
  .figures { grid-template-columns: repeat(2, minmax(0, 1fr)); }
  #verdict { margin-inline-start: 0; }
}
