p { color: var(--foreground); }
