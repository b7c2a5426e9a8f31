.contrast { display: grid; grid-template-columns: repeat(2, minmax(0, 1fr)); gap: 0.6rem 1rem }

figure, .ring-key li { --mark-fill: color-mix(in srgb, var(--mark) 20%, transparent) }
.built, .red { --mark: var(--bad) }
.real, .green { --mark: var(--good) }
.even figure { --mark: var(--near) }

figcaption { font-size: 0.9rem; font-weight: 600; text-align: center }
.difference { grid-column: 1 / -1; text-align: center; text-wrap: balance }

.ring-key { display: flex; flex-wrap: wrap; grid-column: 1 / -1; justify-content: center; gap: 0.1rem 1rem; margin: 0; padding: 0 }
.ring-key li { display: flex; align-items: center; gap: 0.35rem; color: var(--muted-foreground); font-size: 0.85rem }
.ring-key li::before { content: ""; box-sizing: border-box; width: 1em; height: 1em; border: 2px solid var(--mark); border-radius: 50%; background: var(--mark-fill) }
