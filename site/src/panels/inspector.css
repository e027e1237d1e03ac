#inspector {
  display: grid;
  grid-template-columns: minmax(0, 1fr);
  gap: 0.45rem;
  padding: 0.3rem 1rem 0.9rem;
  border-bottom: 1px solid var(--edge);
  background: #1b202c;
}

header { display: flex; align-items: center; margin-inline-end: -0.5rem; }
h2 { flex: 1; margin: 0; font-size: 1.05em; overflow-wrap: anywhere; }
