.seats { display: grid; grid-auto-columns: minmax(0, 1fr); grid-auto-flow: column }

/* The seats have a set height, and the board gives up whatever room a clue needs. */
.seat { position: relative; display: flex; flex-direction: column; height: calc(var(--board-height) + 4.6rem) }
.seat :global(.board) { flex: 1; height: auto; min-height: 0 }

.prompt small { color: var(--muted-foreground); font: 500 0.95rem var(--font-sans); letter-spacing: 0; white-space: nowrap }

.clue {
  align-self: center;
  margin: 0.3rem 0.4rem 0;
  padding: 0.25rem 0.7rem;
  border-radius: 0.6rem;
  background: color-mix(in srgb, var(--near) 12%, var(--card));
  font-size: 0.85rem;
  text-align: center;
}

.clue b { color: var(--near) }
.bare { position: absolute; inset: 55% 0 auto; color: var(--muted-foreground); font-weight: 600; text-align: center; pointer-events: none }

.pair { --board-height: clamp(15rem, 100dvh - 24rem, 32rem) }
.pair-notice { padding: 0.45rem; color: var(--near); font-size: 0.9rem; font-weight: 600; text-align: center }
.pair .seats { gap: 0.5rem; padding: 0 0.5rem 0.35rem }
.pair .seat { border: 2px dashed var(--border); border-radius: 0.8rem; cursor: pointer }
.pair .seat.active { border: 2px solid var(--primary-text); background: color-mix(in srgb, var(--primary) 4%, transparent); cursor: auto }

footer { display: flex; gap: 0.25rem; padding: 0.6rem 0.75rem; border-top: 1px solid var(--border); background: var(--card) }
footer :global(.primary) { flex: 0 1 9rem; margin-left: auto }

@media (max-width: 40rem) {
  .pair .prompt { padding-inline: 0.1rem }
  .pair .prompt h2 { font-size: 1.3rem }
  .pair .prompt p, .pair .clue, .pair-notice { font-size: 0.75rem }
  .pair .prompt small { display: block; font-size: 0.8rem }
}
