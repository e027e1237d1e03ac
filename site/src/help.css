p { color: var(--foreground); }
h2 { outline: none; }
