.parts { display: grid; grid-template-columns: repeat(3, minmax(0, 1fr)); align-items: start; gap: 0.75rem; }
.name { grid-column: span 2; }
footer .danger { margin-inline-end: auto; }
