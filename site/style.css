@import "stet/look";

/* The build works out the page's colors from this one. `stet doc PAGE-PARTS.look` has the other settings, and the classes. */
@palette { color: #2f6b3c; gray: warm }

:root {
  --font-heading: "Iowan Old Style", "Palatino Linotype", Palatino, Georgia, serif;

  /* These follow a forester's paint: orange for a tree to cut, and blue for one to leave. */
  --cut: light-dark(#c2500f, #f59a5b);
  --cut-soft: light-dark(#fdeee2, #3d2616);
  --protected: light-dark(#1d5fb0, #8dbbf5);
  --protected-soft: light-dark(#e6effb, #1a2b42);
  --crop: light-dark(#7d6200, #f0cf55);
  --crop-soft: light-dark(#fdf8dc, #363012);
  --star: #ffd43b;
  --sky: light-dark(#e1eef0, #1b2830);
}

.short-form { max-width: 28rem }
.field-pair { display: grid; grid-template-columns: 1fr 1fr; gap: 1rem; align-items: start }

.sign-in { width: 100%; max-width: 24rem; margin-inline: auto }
.signed-out { visibility: hidden }
.sign-in-again { width: 26rem; border: 0; background: none; box-shadow: none }
.sign-in-again[open] { display: grid; gap: 1rem }
.sign-in-again > .row { order: -1 }
.sign-in-again::backdrop { background: var(--background) }
fieldset[name=code] { display: contents }

.brief { max-width: 46rem; white-space: pre-line; overflow-wrap: anywhere }
.brief:empty { display: none }
.note { font-style: italic; white-space: pre-line; overflow-wrap: anywhere }

.tree-number { font-weight: 700; font-variant-numeric: tabular-nums }

/* A tree's number, like the disc that's nailed to its trunk. */
.tag {
  display: grid;
  flex: none;
  place-items: center;
  width: 2.5rem;
  height: 2.5rem;
  border-radius: 50%;
  background: var(--secondary);
  font-size: 1rem;
}

.badge.protected { margin-inline: 0; background: var(--protected-soft); color: var(--protected) }

dialog.roomy { width: 40rem }

/* A long email address has nowhere else to break. */
dialog h2, td.email { white-space: normal; overflow-wrap: anywhere }
td.email { min-width: 12rem }

textarea.tally {
  height: 11rem;
  field-sizing: fixed;
  font: 0.85rem/1.5 ui-monospace, monospace;
  white-space: pre;
}

.with-sidebar {
  display: grid;
  grid-template-columns: minmax(0, 1fr);
  gap: 2rem;
  align-items: start;
}

@media (min-width: 60rem) {
  .with-sidebar { grid-template-columns: minmax(0, 1fr) 22rem }
}

/* One entry in a drawing's legend. */
.key { color: var(--muted-foreground); font-size: 0.8rem; white-space: nowrap }
.key::before {
  content: "";
  display: inline-block;
  width: 0.8em;
  height: 0.8em;
  margin-inline-end: 0.4em;
  border-radius: 50%;
  background: var(--swatch);
}

.species-0 { --swatch: #86b352; --swatch-text: black }
.species-1 { --swatch: #3f7d3a; --swatch-text: white }
.species-2 { --swatch: #1f5f5b; --swatch-text: white }
.species-3 { --swatch: #d6cb5c; --swatch-text: black }
.species-4 { --swatch: #69aa9c; --swatch-text: black }
.species-5 { --swatch: #c98b96; --swatch-text: black }
.species-6 { --swatch: #6b6a2c; --swatch-text: white }
.species-7 { --swatch: #8b78a6; --swatch-text: black }

/* The links above the results already end in a line. */
.stats > div { border-top: 0 }

/* This keeps a focused control clear of the bar at the foot of a phone's screen. */
html { scroll-padding-bottom: 6rem }

/* A notice goes above that bar, and not over it. */
@media (max-width: 60rem) {
  #notices { translate: 0 -4.5rem }
}
