svg { display: block; width: 100%; border-radius: 4px; background: var(--board); }
polyline { fill: none; stroke: currentColor; stroke-linejoin: round; }
text { fill: var(--muted-foreground); stroke: var(--board); stroke-width: 1.5; paint-order: stroke; font-size: 5.5px; text-anchor: end; }
.probe { stroke: var(--edge); stroke-width: 0.7; }
.reference { color: #c2c9d6; stroke-width: 1.5; stroke-opacity: 0.7; }
.result { color: #ff7ad9; stroke-width: 0.7; }
