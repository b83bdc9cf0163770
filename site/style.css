@import "stet/look";

/* The build works out the page's colors from this one. `stet doc PAGE-PARTS.look` has the other settings, and the classes. */
@palette { color: #3d4db7; gray: warm }

:root {
  --radius: 0.6rem;
  --font-size: 0.9375rem;
  --font-heading: "Iowan Old Style", "Palatino Linotype", Charter, Georgia, serif;
}

h1 { font-size: 2rem }
h2 { font-family: var(--font-heading); font-size: 1.35rem }

/* A title or a name may have no space to break at. */
h1, h2, h3, p { overflow-wrap: anywhere }

main form { max-width: none }
.brand { font-family: var(--font-heading); font-size: 1.15rem }

.whoami { max-width: 20vw; overflow: hidden; text-overflow: ellipsis; white-space: nowrap }
.search { width: 18rem; max-width: 100% }

/* Cards in as many columns as fit. */
.shelf {
  display: grid;
  grid-template-columns: repeat(auto-fill, minmax(min(100%, 21rem), 1fr));
  gap: 1rem;
  padding: 0;
  list-style: none;
}

/* A panel and then the main column. On a wide screen the panel is on the right. */
.with-panel { display: grid; grid-template-columns: minmax(0, 1fr); gap: 1.5rem 2.5rem; align-items: start }
@media (min-width: 56rem) {
  .with-panel { grid-template-columns: minmax(0, 1fr) 23rem }
  .with-panel > aside { grid-area: 1 / 2 }
}

/* The one amount that a card is about. */
.figure { font: 600 2.5rem / 1 var(--font-heading) }

/* Amounts that add up, as on a receipt. */
.sum { display: grid; grid-template-columns: 1fr; gap: 0.35rem }
.sum > div { display: flex; justify-content: space-between; gap: 1rem }
.sum :is(dt, dd) { margin: 0; color: inherit; font-size: inherit; font-weight: inherit }
.sum > .total { padding-top: 0.45rem; border-top: 1px solid var(--border); font-weight: 600 }

/* Radio buttons that are drawn as tiles. */
.choices { display: flex; flex-flow: row wrap; gap: 0.5rem }
.choices > label {
  flex: 1 1 auto;
  display: flex;
  align-items: center;
  gap: 0.5rem;
  padding: 0.75rem;
  border: 1px solid var(--border);
  border-radius: var(--radius);
  cursor: pointer;
}
.choices > label:has(:checked) { border-color: var(--primary); background: var(--selected) }

.sign-in { width: 100%; max-width: 24rem; margin-inline: auto }
.signed-out { visibility: hidden }
.sign-in-again { width: 26rem; border: 0; background: none; box-shadow: none }
.sign-in-again[open] { display: grid; gap: 1rem }
.sign-in-again > .row { order: -1 }
.sign-in-again::backdrop { background: var(--background) }
fieldset[name=code] { display: contents }

@media print {
  .screen-only { display: none }
}
