@import "stet/look";

@palette { color: #4cc9f0; gray: cool }

/* The page is always dark, so that the swatches are judged against the same surround. */
:root {
  --font-size: 14px;
  --spacing: 3.5px;
  --board: #0e1117;
  --panel: #161a23;
  --raised: #212735;
  --edge: #333b4e;
  --fault: #ff6b7a;
  --loss: #ffd166;
  --good: #6fe0a5;
}

.curve-linear { --curve: #4cc9f0; }
.curve-srgb { --curve: #ffa94d; }
.curve-gamma22 { --curve: #a9e34b; }
.curve-pq { --curve: #d99bff; }

.format-tag { color: var(--curve); font-size: 0.86em; white-space: nowrap; }

.app { display: grid; grid-template: auto minmax(0, 1fr) / minmax(0, 1fr); height: 100dvh; background: var(--panel); }
.app > main { display: grid; }
