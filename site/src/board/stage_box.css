.stage { position: absolute; }

.face {
  display: grid;
  grid-template: 14px 21px 72px 1fr / 128px;
  place-items: center start;
  gap: 0;
  width: 100%;
  height: 100%;
  padding: 5px 8px 1px;
  overflow: hidden;
  border-radius: 10px;
  background: var(--raised);
  box-shadow: 0 0 0 1px var(--edge), 0 8px 20px #0007;
  font-size: 13px;
  cursor: grab;
  white-space: nowrap;
}

.face[aria-pressed="true"] { box-shadow: 0 0 0 2px white, 0 8px 20px #0007; }
.lossy { color: var(--loss); }
.lossy::before { content: "▾ "; }
.face small { font-size: 11px; color: var(--muted-foreground); }
.face strong { max-width: 100%; overflow: hidden; font-size: 14px; text-overflow: ellipsis; }

.port {
  position: absolute;
  width: 16px;
  height: 16px;
  border-radius: 50%;
  translate: -50% -50%;
}

.outlet { left: 100%; background: var(--curve); border: 2px solid var(--board); }
.socket { left: 0; background: var(--board); border: 2px solid #aab3c5; }
.socket.wired { background: #aab3c5; border-color: var(--board); }
.socket.faulty { background: var(--fault); box-shadow: 0 0 0 2px var(--fault), 0 0 14px 3px #ff6b7a99; }

/* A port is easier to grab than it looks. */
.port::after { content: ""; position: absolute; inset: -12px; cursor: crosshair; }
.port:hover { outline: 2px solid white; }
