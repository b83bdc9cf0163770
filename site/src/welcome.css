.welcome {
  display: grid;
  align-content: center;
  gap: 2rem 5rem;
  max-width: 68rem;
  min-height: 100dvh;
  margin-inline: auto;
  padding: 2rem 1.25rem;
}
.pitch { display: grid; gap: 1rem }
.pitch > * { margin: 0 }
.pitch p { font-size: 1.15rem; color: var(--muted-foreground) }
h1 { font-size: clamp(2rem, 5vw, 3rem); line-height: 1.08 }

.books { display: flex; gap: 0.9rem; margin-bottom: 0.75rem; --book-width: 4.5rem }
.books :global(.book:first-child) { rotate: -6deg }
.books :global(.book:last-child) { rotate: 5deg }

figure { display: grid; grid-template-columns: auto 1fr; align-items: center; gap: 0.4rem 1rem; margin: 0 }
figure strong {
  padding: 0.3rem 0.7rem;
  border-radius: 0.4rem;
  background: var(--selected);
  color: var(--primary-text);
  text-align: end;
}
figcaption { grid-column: 1 / -1 }

@media (min-width: 56rem) {
  .welcome { grid-template-columns: 1fr 24rem }
  .welcome :global(.sign-in) { grid-area: 1 / 2 / 3; align-self: center }
}
