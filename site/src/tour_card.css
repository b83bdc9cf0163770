.tour-card {
  position: relative;
  display: grid;
  grid-template: 1fr auto / auto minmax(0, 1fr);
  gap: 1rem 1.25rem;
  margin: 0;
}
.tour-card:hover { border-color: var(--primary) }
.words { display: grid; align-content: start; gap: 0.25rem; overflow-wrap: anywhere }
.tour-card :global(:is(h2, p, ul)) { margin-block: 0 }
.tour-card .words .facts { flex-direction: column; flex-wrap: nowrap; margin-top: 0.35rem }
h2 { font-size: 1.25rem; line-height: 1.2 }
h2 a { color: inherit; text-decoration: none }
h2 a::after { content: ""; position: absolute; inset: 0 }

footer {
  grid-column: 1 / -1;
  display: flex;
  align-items: center;
  justify-content: space-between;
  flex-wrap: nowrap;
  gap: 0.5rem;
  min-height: 2.75rem;
  margin: 0;
  padding-top: 0.75rem;
  border-top: 1px solid var(--border);
}
footer .badge { flex: none }
footer :global(strong) { font-size: 1.2rem }

.facts { display: flex; flex-wrap: wrap; gap: 0.15rem 1.25rem; padding: 0; list-style: none }
.facts li { display: flex; align-items: center; gap: 0.4rem; margin: 0 }
.facts :global(svg) { flex: none; color: var(--muted-foreground) }

/* A picture book, with its spine on the left. Whoever draws it can set --book-width. */
.book {
  flex: none;
  display: grid;
  place-items: center;
  width: var(--book-width, 5.5rem);
  height: calc(var(--book-width, 5.5rem) * 1.25);
  padding-left: calc(var(--book-width, 5.5rem) * 0.1);
  border-radius: 3px 9px 9px 3px;
  color: #fff6df;
  background:
    linear-gradient(90deg, #0003 8%, #fff3 8% 10%, transparent 10%),
    radial-gradient(circle at 84% 14%, #ffe08acc 7%, transparent 7.5%),
    radial-gradient(ellipse 90% 32% at 60% 100%, #0002 98%, transparent),
    var(--cloth);
  box-shadow: 2px 2px 0 #e9e1cf, 3px 4px 6px #0003;
}
.book :global(svg) { width: 62%; height: auto; stroke-width: 1.4 }
.book-rabbit { --cloth: #d9694a }
.book-rocket { --cloth: #4553b8 }
.book-turtle { --cloth: #3f8f62 }
.book-bird { --cloth: #cf9126 }
.book-sailboat { --cloth: #2b88a8 }
.book-cat { --cloth: #9c4f96 }
