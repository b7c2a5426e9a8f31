/* The boards give up whatever room a clue needs. They share a row, so a pair's are one size. style.css sets --board-height. */
.seats {
  --prompt-height: 4.6rem;
  display: grid;
  grid-template-rows: auto auto minmax(0, 1fr);
  grid-auto-columns: minmax(0, 1fr);
  height: calc(var(--board-height) + var(--prompt-height));
}

.seat { position: relative; display: grid; grid-row: 1 / -1; grid-template: subgrid / minmax(0, 1fr) }
.seat > :global(svg.board) { grid-row: 3; height: 100% }

.welcome {
  position: absolute;
  inset: 5.5rem 1rem 36%;
  display: grid;
  place-content: center;
  place-items: center;
  gap: 0.5rem;
  text-align: center;
  text-wrap: balance;
  pointer-events: none;
}

.welcome p { max-width: 27rem; color: var(--muted-foreground) }
.welcome .lead { color: var(--foreground); font: italic 1.3rem/1.3 var(--font-heading) }
.welcome :global(svg) { width: 1.75rem; height: 1.75rem; color: var(--primary-text) }

.prompt small { color: var(--muted-foreground); font: 500 0.95rem var(--font-sans); letter-spacing: 0; white-space: nowrap }

.help-given { place-self: start center }

.clue {
  margin: 0.3rem 0.4rem 0;
  padding: 0.25rem 0.7rem;
  border-radius: 0.6rem;
  background: color-mix(in srgb, var(--near) 12%, var(--card));
  font-size: 0.85rem;
  text-align: center;
}

.clue b { color: var(--near) }
.bare { position: absolute; inset: 55% 0 auto; color: var(--muted-foreground); font-weight: 600; text-align: center; pointer-events: none }

/* It sits on the seat's edge, where it covers no atom. It has no color, which could read as a verdict. */
.checked {
  position: absolute;
  top: -0.65rem;
  justify-self: center;
  padding: 0 0.6rem;
  border-radius: 1rem;
  background: var(--foreground);
  color: var(--card);
  font-size: 0.75rem;
  font-weight: 600;
  line-height: 1.1rem;
}

.pair-notice { padding: 0.45rem; color: var(--near); font-size: 0.9rem; font-weight: 600; text-align: center }
.pair .seats { column-gap: 0.5rem; padding: 0 0.5rem 0.35rem }
.pair .seat { border: 2px dashed var(--border); border-radius: 0.8rem; cursor: pointer }
.pair .seat.active { border: 2px solid var(--primary-text); background: color-mix(in srgb, var(--primary) 4%, transparent); cursor: auto }

footer { position: sticky; bottom: 0; display: flex; gap: 0.25rem; padding: 0.6rem 0.75rem; border-top: 1px solid var(--border); background: var(--card) }
footer :global(.primary) { flex: 0 100 9rem; margin-left: auto }
.hint { min-width: 2.75rem }

/* A click on it would take the keys from the board, so the footer gets that, and ignores it. */
.hint:disabled { pointer-events: none }

/* Its width doesn't follow its label, or it would grow under a double click on No side chain. */
.pair .show-me { flex: 0 1 10.5em; padding-block: 0; line-height: 1.1; white-space: normal; text-wrap: balance }

@media (max-width: 40rem), (max-height: 44rem) {
  .welcome .lead { font-size: 1.05rem }
  .welcome .more { display: none }
}

@media (max-width: 40rem) {
  /* A long clue on a short screen makes the page taller, and not the atoms smaller. */
  .pair .seats {
    grid-template-rows: auto auto minmax(min(11rem, 45vw), 1fr);
    column-gap: 0.25rem;
    height: auto;
    min-height: calc(var(--board-height) + var(--prompt-height));
    padding-inline: 0.25rem;
  }

  .pair .seat > :global(svg.board) { contain: size }
  .pair .prompt { padding: 0.4rem 0.1rem 0 }
  .pair .prompt h2 { font-size: 1.3rem }
  .pair .prompt p, .pair .clue, .pair-notice { font-size: 0.75rem }
  footer .ghost { padding-inline: 0.35rem }
  .pair .prompt small { display: block; font-size: 0.8rem }
}

@media (max-width: 23rem) {
  footer { gap: 0; padding-inline: 0.35rem }
  .hint { min-width: auto }
}
