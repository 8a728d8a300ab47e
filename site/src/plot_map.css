.plot-map { display: grid; gap: 0.5rem; margin: 0 }
figcaption { display: flex; flex-wrap: wrap; gap: 0.125rem 0.875rem }

svg {
  display: block;
  width: 100%;
  border-radius: var(--radius);
  background: light-dark(#eceed6, #23291c);
}

text {
  fill: var(--swatch-text, var(--foreground));
  font-weight: 700;
  text-anchor: middle;
  dominant-baseline: central;
  user-select: none;
}

svg > text { pointer-events: none }

.disc { fill: var(--swatch); stroke: rgb(0 0 0 / 0.25); stroke-width: 0.5 }
.ring { fill: none; stroke: var(--protected); stroke-width: 2 }
.tickable { cursor: pointer }

.plot-map .cut { --swatch: var(--cut); --swatch-text: var(--cut) }
.cut .disc { fill: var(--cut-soft); stroke: var(--cut); stroke-width: 1.5; stroke-dasharray: 3 2 }
.key.cut::before { border: 1.5px dashed var(--cut); background: var(--cut-soft) }
.key.protected::before { border: 2px solid var(--protected) }

.map-tools { display: flex; margin-bottom: 0.5rem }
.map-tools button { flex: 1; min-height: 2.75rem }

.crop .disc { stroke: var(--star); stroke-width: 2.5 }
.star { fill: var(--star); stroke: #4d3c00; stroke-width: 1.2; stroke-linejoin: round }
.links { stroke: var(--foreground); stroke-linecap: round; pointer-events: none }
.key.crop::before { content: "★"; width: auto; height: auto; color: var(--crop) }
.key.joined::before { height: 2px; background: var(--foreground); vertical-align: middle }
