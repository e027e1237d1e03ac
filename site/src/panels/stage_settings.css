.setting {
  display: grid;
  grid-template-columns: 5.7rem minmax(0, 1fr);
  align-items: center;
  gap: 0;
  font-size: 0.93em;
  font-weight: normal;
}

.setting > * { grid-column: 2; }
.segmented { display: flex; width: 100%; background: var(--board); }
.segmented button { flex: auto; padding-inline: 0.3rem; font-size: 1em; white-space: nowrap; }
.segmented [aria-pressed="true"] { background: #3b465e; }
.any-depth { margin-inline-start: 5.7rem; font-size: 0.93em; }
.socket-formats p { margin: 0; font-size: 0.93em; }
