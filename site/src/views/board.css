.board {
  display: block;
  width: 100%;
  height: var(--board-height);
  outline: none;
  user-select: none;
  touch-action: none;
  -webkit-tap-highlight-color: transparent;
}

.board:focus-visible { border-radius: 1rem; outline: 2px dotted var(--primary-text); outline-offset: -0.4rem }

.scene, .board :global(.ball), .board :global(.stick) { transition: transform 0.35s cubic-bezier(0.3, 1, 0.4, 1) }
.board :global(.ball), .board :global(.stick) { cursor: pointer; outline: none }
.board :global(.body) { scale: var(--swell); transition: scale 0.35s; animation: pop 0.25s cubic-bezier(0.3, 1.6, 0.5, 1) }

@media (hover: hover) {
  .board :global(.ball:hover .halo) { fill: color-mix(in srgb, var(--primary) 14%, transparent) }
  .board :global(.stick:hover .halo) { stroke: color-mix(in srgb, var(--primary) 14%, transparent) }
}

.board :global(.ball.selected .halo) { fill: color-mix(in srgb, var(--primary) 24%, transparent); stroke: var(--primary-text) }
.closing-ring :global(.ball .halo) { stroke: var(--spine); stroke-dasharray: 0.1 0.08 }
.board :global(.ball.waiting .halo) { stroke: var(--near); stroke-dasharray: none }

.preview { fill: color-mix(in srgb, var(--primary) 22%, var(--card)); stroke: var(--primary-text); stroke-width: 0.05; stroke-dasharray: 0.1 0.08 }

.guidance { min-height: 1.5em; padding: 0 0.75rem; color: var(--muted-foreground); font-size: 0.9rem; text-align: center }
.refused { color: var(--bad); font-weight: 600 }

@keyframes pop { from { transform: scale(0.2) } }

@media (max-width: 40rem) {
  .guidance { min-height: 3em; font-size: 0.82rem }
}

@media (prefers-reduced-motion: reduce) {
  .scene, .board :global(*) { transition: none !important; animation: none !important }
}
