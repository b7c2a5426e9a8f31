.contrast { display: grid; grid-template-columns: repeat(2, minmax(0, 1fr)); gap: 0.6rem 1rem }

figure { --mark-fill: color-mix(in srgb, var(--mark) 20%, transparent) }
.built { --mark: var(--even-mark, var(--bad)) }
.real { --mark: var(--even-mark, var(--good)) }

figcaption { font-size: 0.9rem; font-weight: 600; text-align: center }
.difference { grid-column: 1 / -1; text-align: center; text-wrap: balance }
