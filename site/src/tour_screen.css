.heading {
  display: grid;
  grid-template-columns: auto minmax(0, 1fr);
  gap: 0.75rem 1rem;
  margin-bottom: 2rem;
  overflow-wrap: anywhere;
  --book-width: 4.5rem;
}
.heading :global(:is(p, ul)) { margin-block: 0 }
.words { display: grid; gap: 0.35rem; align-content: start }
.about, .actions { grid-column: 1 / -1 }
.about { max-width: 46rem; white-space: pre-line }

.sharing ul { display: grid; gap: 0.6rem; padding: 0; list-style: none }
.sharing li { display: flex; gap: 0.6rem; margin: 0 }
.sharing :global(svg) { flex: none; margin-top: 0.15rem; color: var(--primary-text) }

@media (min-width: 40rem) {
  .heading { grid-template-rows: auto auto 1fr; column-gap: 1.75rem; --book-width: 7.5rem }
  .heading :global(.book) { grid-row: span 3 }
  .about, .actions { grid-column: 2 }
}
