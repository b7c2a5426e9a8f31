.scoreboard { display: flex; flex-direction: column; gap: 0.9rem }
ul { margin: 0; padding: 0; list-style: none }
li { margin: 0 }
h3 { font-size: 0.85rem }

.tiles { display: grid; grid-template-columns: repeat(5, 1fr); gap: 0.35rem }

.tile {
  display: grid;
  place-items: center;
  aspect-ratio: 1;
  border: 2px solid transparent;
  border-radius: 22%;
  font: 700 1.25rem var(--font-heading);
  transition: background-color 0.6s, border-color 0.6s, color 0.6s;
}

.unseen { background: var(--paper); color: var(--muted-foreground) }
.learning { border-color: var(--good); color: var(--good) }
.shaky { border: 2px dashed var(--near); background: color-mix(in srgb, var(--near) 12%, transparent); color: var(--near) }
.known { background: var(--good); color: var(--card) }

.legend { display: grid; grid-template-columns: 1fr 1fr; gap: 0.2rem 0.5rem; font-size: 0.82rem }
.legend li { display: flex; align-items: center; gap: 0.35rem; white-space: nowrap }
.legend .tile { flex: none; width: 0.9rem }
.legend .unseen { border-color: var(--border) }

.pairs { display: flex; flex-wrap: wrap; gap: 0.3rem; margin-top: 0.4rem }
.setting, footer { display: flex; align-items: center; justify-content: space-between; gap: 0.5rem; font-size: 0.85rem }
.setting { padding-top: 0.9rem; border-top: 1px solid var(--border) }

@media (max-width: 60rem) {
  .tiles { grid-template-columns: repeat(10, minmax(0, 1fr)); gap: 0.25rem }
  .tile { font-size: 1rem }
}
