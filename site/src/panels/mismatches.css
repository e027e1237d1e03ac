.offer { display: grid; gap: 0.4rem; }
.offer + .offer { margin-top: 0.4rem; }
.offer button { flex: none; }
.spoiled { --tone: var(--spoil); }
