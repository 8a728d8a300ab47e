.map-tools { display: flex; margin-bottom: 0.5rem }
.map-tools button { flex: 1; min-height: 2.75rem }
.markable { cursor: pointer }

/* plot_map.stet draws the figure and each marker's disc. */
:global(.plot-map) .cut { --swatch: var(--cut); --swatch-text: var(--cut) }

.cut :global(.disc) {
  fill: var(--cut-soft);
  stroke: var(--cut);
  stroke-width: 1.5;
  stroke-dasharray: 3 2;
}

.crop :global(.disc) { stroke: var(--star); stroke-width: 2.5 }
.links { stroke: var(--foreground); stroke-linecap: round; pointer-events: none }

.key.cut::before { border: 1.5px dashed var(--cut); background: var(--cut-soft) }
.key.crop::before { content: "★"; width: auto; height: auto; color: var(--crop) }
.key.joined::before { height: 2px; background: var(--foreground); vertical-align: middle }
