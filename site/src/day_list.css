.days { display: grid; padding: 0; list-style: none }
.days > li {
  display: grid;
  grid-template-columns: 3.5rem repeat(2, minmax(0, 1fr));
  gap: 0.4rem 0.5rem;
  margin: 0;
  padding-block: 0.75rem;
  border-top: 1px solid var(--border);
}
.date { padding-top: 0.4rem; color: var(--muted-foreground) }
.date strong { display: block; font: 600 1.15rem var(--font-heading); color: var(--foreground) }

.tile {
  display: flex;
  flex-direction: column;
  align-items: start;
  justify-content: start;
  gap: 0;
  padding: 0.55rem 0.8rem;
  border: 1px solid transparent;
  border-radius: 0.6rem;
  text-align: start;
  overflow-wrap: anywhere;
}
:is(.tile, .pledged).morning { grid-column: 2 }
:is(.tile, .pledged).afternoon { grid-column: 3 }
:is(.tile, .pledged).full_day { grid-column: 2 / -1 }

.closed { color: var(--muted-foreground); border-color: var(--border) }
.booked { background: light-dark(#f5ecd7, var(--secondary)) }
.booked.mine { background: var(--primary); color: var(--primary-foreground) }
.booked.mine small { color: inherit }

.pledged { display: flex; gap: 0.4rem; margin: 0; padding: 0.3rem 0.8rem; border: 1px dotted var(--input); border-radius: 0.6rem }
.pledged :global(svg) { flex: none; margin-top: 0.1rem; color: var(--muted-foreground) }
.pledged strong { color: var(--foreground) }

.offer { border: 1px solid var(--primary-text); background: var(--card) }
.offer strong { font-size: 1.2rem; color: var(--primary-text) }
.offer:hover:enabled { background: var(--selected) }
.offer:disabled { border: 1px dashed var(--input); opacity: 1; cursor: default }
.offer:disabled strong { color: var(--foreground) }
.offer.full_day { flex-direction: row; align-items: baseline; gap: 0.5rem; padding-block: 0.3rem }
.offer.full_day strong { font-size: 0.95rem }
