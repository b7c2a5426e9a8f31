.reports { display: grid; grid-template-columns: repeat(auto-fit, minmax(min(22rem, 100%), 1fr)); align-items: start; gap: 1rem }

.report {
  --picture-height: clamp(14rem, 100dvh - 27rem, 21rem);
  display: flex;
  flex-wrap: wrap;
  align-content: start;
  gap: 1.25rem 2rem;
  padding: 1.25rem;
  border-top: 5px solid var(--verdict);
  animation: arrive 0.25s ease-out;
}

.right { --verdict: var(--good) }
.near { --verdict: var(--near) }
.wrong { --verdict: var(--bad) }
.shown { --verdict: var(--primary-text) }

.story { display: flex; flex: 100 1 24rem; flex-direction: column; justify-content: space-between; gap: 1rem; min-width: 0 }
hgroup { text-align: center; text-wrap: balance }
h2 { color: var(--verdict); font: 700 clamp(1.5rem, 5vw, 2.1rem) / 1.15 var(--font-heading) }
hgroup p { margin-top: 0.3rem }
.right .portrait { animation: cheer 0.6s ease-out; transform-origin: bottom }

.onward { position: sticky; bottom: 0; display: flex; justify-content: center; padding: 0.75rem; background: linear-gradient(transparent, var(--paper) 45%) }
.onward :global(button) { width: 14rem; height: 2.75rem }

@keyframes arrive { from { opacity: 0; transform: translateY(0.5rem) } }
@keyframes cheer { 30% { transform: scale(1.06) rotate(-2deg) } 65% { transform: rotate(1.5deg) } }

@media (max-width: 40rem) {
  .report { --picture-height: 11rem; padding: 1rem 0.75rem }
}

@media (prefers-reduced-motion: reduce) {
  .report, .right .portrait { animation: none }
}
