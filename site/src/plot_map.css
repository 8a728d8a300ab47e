.plot-map { display: grid; gap: 0.5rem; margin: 0 }
figcaption { display: flex; flex-wrap: wrap; gap: 0.125rem 0.875rem }

svg {
  display: block;
  width: 100%;
  border-radius: var(--radius);
  background: light-dark(#eceed6, #23291c);
}

text {
  fill: var(--swatch-text, var(--foreground));
  font-weight: 700;
  text-anchor: middle;
  dominant-baseline: central;
  user-select: none;
}

svg > text { pointer-events: none }

.disc { fill: var(--swatch); stroke: rgb(0 0 0 / 0.25); stroke-width: 0.5 }
.ring { fill: none; stroke: var(--protected); stroke-width: 2 }
.star { fill: var(--star); stroke: #4d3c00; stroke-width: 1.2; stroke-linejoin: round }
.key.protected::before { border: 2px solid var(--protected) }
