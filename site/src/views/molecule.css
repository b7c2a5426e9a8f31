.molecule { display: block; width: 100%; height: var(--picture-height, 11rem); user-select: none }

.backbone path { fill: none; stroke-linecap: round; stroke-linejoin: round }
.ribbon { stroke: var(--ribbon); stroke-width: 0.72 }
.spine { stroke: var(--spine); stroke-width: 0.08 }
.backbone circle { fill: var(--spine) }

.rod { stroke: var(--rod); stroke-width: 0.1; transition: transform 0.15s, stroke-width 0.15s }
.double .rod { stroke-width: 0.075 }
.double .first { transform: translateY(-0.075px) }
.double .second { transform: translateY(0.075px) }
.stick .halo { stroke: transparent; stroke-width: 0.44 }
.stick.marked .halo { stroke: var(--mark-fill) }
.stick.marked .rod { stroke: var(--mark) }

.ball .halo { fill: transparent; stroke-width: 0.045 }
.ball.marked .halo { fill: var(--mark-fill); stroke: var(--mark) }
.sphere { fill: var(--atom); stroke: color-mix(in oklab, var(--atom), black 25%); stroke-width: 0.025 }
.shine { fill: none; stroke: white; stroke-opacity: 0.45; stroke-width: 0.035; stroke-linecap: round }

text {
  fill: var(--on-atom);
  font-size: 29px;
  font-weight: 700;
  text-anchor: middle;
  dominant-baseline: central;
}

.in-backbone .sphere { fill: var(--card); stroke: var(--spine); stroke-width: 0.04 }
.in-backbone .shine { display: none }
.in-backbone text { fill: var(--muted-foreground); font-size: 24px }
