ul { margin: 0; padding: 0; list-style: none }

.targets-met {
  display: grid;
  grid-template-columns: repeat(auto-fill, minmax(min(19rem, 100%), 1fr));
  gap: 1.25rem 2rem;
}

.targets-met li { display: grid; grid-template: 1fr auto / 1fr auto; gap: 0.375rem 1rem }
.targets-met progress { grid-column: 1 / -1; width: 100% }

.trade-off { display: grid; grid-template-columns: auto 1fr; gap: 0.375rem; margin: 0 }
.trade-off figcaption { display: flex; flex-wrap: wrap; grid-column: 2; gap: 0.125rem 0.875rem }

.axis {
  display: flex;
  justify-content: space-between;
  color: var(--muted-foreground);
  font-size: 0.8rem;
}

.axis.up { flex-direction: column; align-items: end; padding-block: 0.9rem }
.axis.up .name { writing-mode: vertical-rl; rotate: 180deg }
.axis.across { grid-column: 2; padding-inline: 1rem 0.25rem }

/* The border leaves room for the dots that are at the ends of an axis. */
.field {
  position: relative;
  aspect-ratio: 7 / 5;
  width: 100%;
  max-height: 26rem;
  border: 1.5rem solid var(--secondary);
  border-radius: var(--radius);
  background:
    linear-gradient(var(--border) 1px, transparent 0) 0 0 / 100% 25%,
    linear-gradient(90deg, var(--border) 1px, transparent 0) 0 0 / 25% 100%,
    var(--secondary);
  box-shadow: inset -1px -1px var(--border);
}

.dot {
  position: absolute;
  width: 0.9rem;
  aspect-ratio: 1;
  border-radius: 50%;
  background: var(--swatch);
  translate: -50% 50%;
}

.dot-passed { --swatch: var(--success-mark) }
.dot-missed { --swatch: var(--warning-mark) }
.dot-failed { --swatch: var(--destructive) }
.dot.dot-missed, .key.dot-missed::before { border-radius: 2px }

.dot.dot-failed, .key.dot-failed::before {
  border-radius: 0;
  clip-path: polygon(50% 0, 100% 100%, 0 100%);
}

.dot.dot-forester, .dot.dot-own { width: 1.6rem }

.dot.dot-forester, .key.dot-forester::before {
  border: 2px solid var(--foreground);
  border-radius: 2px;
  rotate: 45deg;
}

.dot.dot-own, .key.dot-own::before { border: 2px solid var(--protected) }

.level-all_kept { --swatch: #3f7d3a; --swatch-text: white }
.level-most_kept { --swatch: #a5c98a; --swatch-text: black }
.level-contested { --swatch: #7b3fb0; --swatch-text: white }
.level-most_cut { --swatch: #f3b583; --swatch-text: black }
.level-all_cut { --swatch: #c2500f; --swatch-text: white }
