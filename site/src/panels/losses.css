.depth-loss { position: relative; --tone: var(--loss); }

/* The heading's button reaches over the whole entry. */
h3 button::after { content: ""; position: absolute; inset: 0; }

.bits { display: flex; gap: 3px; }
.bits span { width: 14px; height: 14px; border-radius: 3px; background: #66718a; }
.bits .lost { border: 1px dashed var(--loss); background: none; }
