.fittings {
  position: absolute;
  display: block;
  overflow: hidden;
  border-radius: 6px;
  background: var(--raised);
  box-shadow: 0 0 0 1px var(--edge), 0 4px 12px #0008;
}

.fitting {
  display: block;
  overflow: hidden;
  padding-inline: 7px 2px;
  border-right: 4px solid var(--curve);
  font-size: 12px;
  line-height: 20px;
  text-align: start;
  text-overflow: ellipsis;
  white-space: nowrap;
}

.fitting + .fitting { border-top: 1px solid var(--edge); }
.fitting.faulty { background: var(--fault); color: #20060a; }

.proposed { background: var(--board); box-shadow: none; outline: 1.5px dashed var(--fault); color: #ffc2c8; cursor: pointer; }
.proposed:is(:hover, :focus-visible) { background: var(--raised); outline: 2px solid var(--good); color: white; }

.wire { cursor: pointer; }
.wire:is(:hover, .selected) :global(.grip) { stroke: #ffffff30; }
.fittings.selected { box-shadow: 0 0 0 2px white; }
.fitting.lossy:not(.faulty) { color: var(--loss); }
.fitting.lossy::before { content: "▾ "; }
.fitting.spoiling { padding-inline-start: 2px; }
.fitting:not(.faulty) :global(.spoil-mark) { color: var(--spoil); }
