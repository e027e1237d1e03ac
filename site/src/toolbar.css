header {
  display: flex;
  flex-wrap: wrap;
  align-items: center;
  gap: 0.25rem 1rem;
  padding: 0.45rem 1rem;
  border-bottom: 1px solid var(--edge);
}

h1 { margin: 0; font-size: 1.1rem; }
p { flex: 1 1 0; overflow: hidden; margin: 0; text-overflow: ellipsis; white-space: nowrap; }
.tools { display: flex; flex-wrap: wrap; gap: 0.2rem; }
.example { display: grid; padding-block: 0.2rem; }

@media (max-width: 700px) {
  p { flex-basis: 100%; white-space: normal; }
  .tools :global(:is(button, .button)) { gap: 0.25rem; padding-inline: 0.3rem; }
}
