.depth-loss { --tone: var(--loss); }
.bits { display: flex; gap: 3px; }
.bits span { width: 14px; height: 14px; border-radius: 3px; background: #66718a; }
.bits .lost { border: 1px dashed var(--loss); background: none; }
