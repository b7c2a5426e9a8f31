.toolbar { display: flex; flex-wrap: wrap; align-items: center; justify-content: center; gap: 0.25rem 1.25rem; padding: 0.5rem }
.elements, .edits { display: flex; justify-content: center }

.tool {
  display: flex;
  flex-direction: column;
  align-items: center;
  gap: 0.2rem;
  width: 3.5rem;
  padding: 0.4rem 0;
  border-radius: 0.7rem;
  font-size: 0.75rem;
  touch-action: manipulation;
}

.elements .tool { width: 4.1rem }
.tool :global(svg) { width: 1.4rem; height: 1.4rem }
.tool:hover:not(:disabled), .tool[aria-pressed="true"] { background: color-mix(in srgb, var(--primary) 13%, transparent) }
.tool:disabled { opacity: 0.35 }
.tool:active .orb { transform: scale(0.9) }

.orb {
  display: grid;
  place-items: center;
  width: 2.75rem;
  height: 2.75rem;
  border-radius: 50%;
  background: radial-gradient(circle at 32% 28%, color-mix(in oklab, var(--atom), white 28%), var(--atom) 55%);
  box-shadow: 0 2px 4px #0004;
  color: var(--on-atom);
  font-size: 1.25rem;
  font-weight: 700;
  transition: transform 0.1s;
}

@media (max-width: 24rem) {
  .edits .tool { width: 3rem }
}
