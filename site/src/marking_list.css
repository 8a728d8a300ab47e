.tools {
  display: grid;
  grid-template-columns: minmax(0, 1fr) auto auto;
  gap: 0.5rem;
  align-items: center;
}

.tools > :global(*) { min-width: 0; max-width: 100% }

.tiles { display: grid; gap: 0.375rem; margin: 0; padding: 0; list-style: none }

.tile {
  display: grid;
  grid-template-columns: minmax(0, 1fr) auto auto;
  align-items: center;
  border: 1px solid var(--border);
  border-radius: var(--radius);
  background: var(--card);
}

.tile label {
  display: flex;
  align-items: center;
  gap: 0.75rem;
  width: 100%;
  padding: 0.5rem 0.75rem;
  color: inherit;
}

.tile input { width: 1.5rem; height: 1.5rem; margin: 0; --primary: var(--cut); --ring: var(--cut) }
.tile button { margin-inline-end: 0.25rem; color: var(--muted-foreground) }
.tile .star { width: 2.75rem; height: 2.75rem; margin: 0 }
.tile .star :global(svg) { width: 1.5rem; height: 1.5rem }
.tile .note { grid-column: 1 / -1; padding: 0 0.75rem 0.5rem 4rem }
.facts { flex: 1; min-width: 0; overflow-wrap: anywhere }
.box-label { color: var(--muted-foreground); font-weight: 500 }

.tile.cut { border-color: var(--cut); background: var(--cut-soft) }
.tile.cut .box-label { color: var(--cut); font-weight: 700 }
.tile.cut .tag { background: var(--cut); color: var(--background) }
.tile.forbidden { --cut: var(--destructive); --cut-soft: var(--destructive-soft) }

.tile.crop { border-color: var(--crop); background: var(--crop-soft) }
.tile.crop .tag { background: var(--crop); color: var(--background) }
.tile.crop .star { background: none; color: var(--crop); opacity: 1 }
.tile.crop .star :global(svg) { fill: var(--star) }

/* On a phone the word goes above its box, which leaves the measurements room beside the star. */
@media (max-width: 30rem) {
  .tile label {
    display: grid;
    grid-template-columns: auto minmax(0, 1fr) 2.25rem;
    gap: 0 0.5rem;
    padding-inline: 0.5rem 0.25rem;
  }

  .tile .tag { grid-area: 1 / 1 / 3 }
  .tile .facts { grid-area: 1 / 2 / 3 }
  .tile .facts .muted { font-size: 0.8rem }
  .tile .box-label { grid-area: 1 / 3; place-self: end center; font-size: 0.8rem }
  .tile input { grid-area: 2 / 3; place-self: start center }
}
