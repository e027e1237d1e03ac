label:has(:focus-visible) { outline: 2px solid var(--primary); }
