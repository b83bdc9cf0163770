.covers { --book-width: 2.25rem }
.covers > label { flex: none; padding: 0.5rem }
.amounts { --column-width: 8rem; --gap: 1rem }
textarea { min-height: 5.5rem }
