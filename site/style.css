@import "stet/look";

@palette { color: #4cc9f0; gray: cool }

/* The page is always dark, so that the swatches are judged against the same surround. */
:root {
  --font-size: 14px;
  --spacing: 3.5px;
  --board: #0e1117;
  --panel: #161a23;
  --raised: #212735;
  --edge: #333b4e;
  --background: var(--panel);
  --card: var(--panel);
  --popover: var(--raised);
  --secondary: var(--edge);
  --fault: #ff6b7a;
  --loss: #ffd166;
  --spoil: #ff9ee0;
  --good: #6fe0a5;
}

.curve-linear { --curve: #4cc9f0; }
.curve-srgb { --curve: #ffa94d; }
.curve-gamma22 { --curve: #a9e34b; }
.curve-pq { --curve: #d99bff; }

.format-tag { color: var(--curve); font-size: 0.86em; white-space: nowrap; }
.spoils { color: var(--spoil); }
.spoil-mark { width: 1em; height: 1em; margin-inline-end: 0.25em; vertical-align: -0.12em; }

.app { display: grid; grid-template: auto minmax(0, 1fr) / minmax(0, 1fr); height: 100dvh; background: var(--panel); }
.app > main { display: grid; grid-template: minmax(0, 1fr) auto / minmax(0, 1fr) 23.5rem; }
.app aside { grid-area: 1 / 2 / 3; overflow-y: auto; border-left: 1px solid var(--edge); }

/* The side panel's lists. */
.entries { display: grid; grid-template-columns: minmax(0, 1fr); gap: 0.8rem; padding: 0.8rem 1rem; outline: none; }
.entry { display: grid; gap: 0.4rem; padding-top: 0.8rem; border-top: 1px solid var(--edge); overflow-wrap: anywhere; }
.entries :is(h3, p) { margin: 0; font-size: 1em; }
.entry p { color: #c2c9d6; font-size: 0.93em; }
.entry h3 { display: flex; }
.entry h3::before { content: "●" / ""; margin-right: 0.45em; color: var(--tone, var(--muted-foreground)); }
.entry.fault { --tone: var(--fault); }
.spread { display: flex; align-items: center; justify-content: space-between; gap: 0.5rem; }
.all-clear { padding: 0.7rem 0.8rem; border-radius: var(--radius); background: #6fe0a514; color: var(--good); }
.app [role="tablist"] { padding-inline: 1rem; }

/* On a narrow screen, the board, the swatches and the report are one scrolling column. */
@media (max-width: 960px) {
  .app { height: auto; min-height: 100dvh; }
  .app > main { grid-template: clamp(22rem, 70vw, 34rem) auto 1fr / minmax(0, 1fr); }
  .app aside { grid-area: auto; border-top: 1px solid var(--edge); border-left: 0; }
}
