figure { margin: 0 }
figcaption { display: flex; flex-wrap: wrap; gap: 0.25rem 1rem }
figcaption strong { flex: 1 }
.before { --swatch: light-dark(#cfc6b4, #6b6455) }
.after { --swatch: var(--chart-1) }

ol { display: flex; margin: 1.5rem 0 0; padding: 0; list-style: none }
li { display: flex; flex: 1; flex-direction: column-reverse; min-width: 0; text-align: center }

li small {
  padding-top: 0.25rem;
  border-top: 1px solid var(--input);
  font-size: clamp(0.55rem, 2.4vw, 0.75rem);
  white-space: nowrap;
}

.pair {
  display: flex;
  align-items: end;
  justify-content: center;
  gap: 2px;
  height: 4.5rem;
  padding-inline: 8%;
}

.pair > div {
  position: relative;
  flex: 0 1 1.75rem;
  border-radius: 3px 3px 0 0;
  background: var(--swatch);
  transition: height 0.25s;
}

.count {
  position: absolute;
  inset: auto -0.5rem 100%;
  font-size: 0.7rem;
  color: var(--muted-foreground);
}

.totals { display: grid; grid-template-columns: repeat(3, auto); gap: 1rem; margin: 0 }
.totals dt, .totals small { color: var(--muted-foreground); font-size: 0.8rem }
.totals dd { margin: 0 }
.totals small { display: inline-block }
