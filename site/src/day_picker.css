.picker { gap: 0.5rem }
.turner { display: flex; align-items: center; justify-content: space-between }
.month { display: grid; grid-template-columns: repeat(7, 1fr); gap: 0.25rem; text-align: center }

/* Each day's checkbox covers it unseen, so that it still takes clicks and the keyboard. */
.month label {
  position: relative;
  display: flex;
  align-items: center;
  justify-content: center;
  width: auto;
  height: 2.5rem;
  border-radius: 0.5rem;
  background: var(--secondary);
}
.month input { position: absolute; inset: 0; width: 100%; height: 100%; margin: 0; opacity: 0 }
.month label:has(:checked) { background: var(--primary); color: var(--primary-foreground) }
.month label:has(:disabled) { background: none; color: var(--muted-foreground) }
.month label:has(:focus-visible) { outline: 2px solid var(--ring); outline-offset: 2px }
