#naming { outline: none }
.counts { display: flex; justify-content: center; gap: 1.5rem; margin: 0 0 0.5rem; padding: 0; list-style: none; font-size: 0.9rem }
.counts li { margin: 0 }

/* The pictures take whatever height the window has left, so that the buttons stay in view. */
.question { --picture-height: clamp(12rem, 100dvh - 27rem, 26rem); max-width: 52rem; margin-inline: auto; padding: 0.75rem 0.75rem 0.4rem }
h2 { font: 700 1.4rem/1.2 var(--font-heading); text-align: center }

.pictures { display: grid; grid-auto-columns: minmax(0, 1fr); grid-auto-flow: column; gap: 0.5rem; margin-block: 0.6rem }
.pair figure { position: relative; display: grid; justify-items: center; border: 2px dashed var(--border); border-radius: 0.8rem }
.pair figure.active { border: 2px solid var(--primary-text); background: color-mix(in srgb, var(--primary) 4%, transparent) }

/* It sits on the picture's edge. It has no color, which could read as a verdict. */
figcaption { position: absolute; top: -0.6rem; padding: 0 0.6rem; border-radius: 1rem; background: var(--foreground); color: var(--card); font-size: 0.75rem; font-weight: 600; line-height: 1.1rem }

.names { display: grid; grid-template-columns: repeat(5, minmax(0, 1fr)); gap: 0.3rem }
.names button { justify-content: space-between; height: 2.5rem; padding-inline: 0.6rem; touch-action: manipulation }
.names b { color: var(--primary-text); font-family: var(--font-heading); font-size: 1.05rem }
footer { margin-top: 0.4rem; text-align: center }

.summary { --picture-height: 9rem; display: grid; justify-items: center; gap: 1rem; max-width: 52rem; margin-inline: auto; padding: 1.5rem 0.75rem }
.summary h2 { font-size: 2.1rem }
.summary p { text-align: center; text-wrap: balance }
.summary .primary { width: 14rem; height: 2.75rem }
.missed { display: flex; flex-wrap: wrap; justify-content: center; gap: 1.25rem 0.5rem; margin: 0; padding: 0; list-style: none }
.missed li { display: grid; justify-items: center; gap: 0.35rem; width: 9.5rem; margin: 0 }
h3 { margin-top: 0.5rem; font: 700 1.25rem/1.2 var(--font-heading) }
h4 { margin: 0; font-size: 1rem }

@media (max-width: 46rem) {
  .question { --picture-height: clamp(9rem, 100dvh - 31rem, 26rem); padding-inline: 0.35rem }
  .pictures { gap: 0.25rem }
  .names { grid-template-columns: repeat(4, minmax(0, 1fr)); gap: 0.2rem }
  .names button { flex-direction: column; justify-content: center; gap: 0; height: 2.75rem; padding: 0; font-size: min(0.85rem, 3vw); line-height: 1.15 }
}
