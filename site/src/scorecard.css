.scorecard {
  display: grid;
  grid-template-columns: repeat(auto-fit, minmax(min(16rem, 100%), 1fr));
  gap: 1rem 1.75rem;
  margin: 0;
  padding: 0;
  list-style: none;
}

li {
  --tone: var(--warning);
  display: grid;
  grid-template: 1fr auto / auto 1fr auto;
  gap: 0.4rem 0.5rem;
}

li.met { --tone: var(--success) }
.mark, strong { color: var(--tone); font-variant-numeric: tabular-nums; white-space: nowrap }

.gauge {
  position: relative;
  grid-column: 2 / -1;
  height: 6px;
  margin-right: 6px;
  border-radius: 3px;
  background: var(--accent);
}

.zone {
  position: absolute;
  height: 100%;
  border-radius: 3px;
  background: var(--success-mark);
  opacity: 0.45;
}

.needle {
  position: absolute;
  top: -3px;
  width: 12px;
  height: 12px;
  margin-left: -6px;
  border-radius: 50%;
  background: var(--tone);
  transition: left 0.25s;
}
