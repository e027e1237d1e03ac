.chain { display: grid; gap: 2px; margin: 0; padding: 0; list-style: none; }
.chain:empty { display: none; }

li {
  display: flex;
  flex-wrap: wrap;
  align-items: center;
  gap: 0 0.5rem;
  margin: 0;
  padding: 0.15rem 0.55rem;
  border-left: 3px solid var(--curve);
  border-radius: 3px;
  background: var(--raised);
}

.name { flex: 1; overflow-wrap: anywhere; }
.loss { display: block; line-height: 1.1; color: var(--loss); }
li :global(.spoils) { flex-basis: 100%; }
.cost { min-width: 1em; text-align: end; font-variant-numeric: tabular-nums; }
