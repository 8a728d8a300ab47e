.summary { display: flex; flex: 1; flex-wrap: wrap; align-items: center; gap: 0.125rem 0.75rem }
.sheet-top { display: flex; align-items: center }
.outcome { display: none }

.outcome-bar {
  position: sticky;
  bottom: 0.5rem;
  z-index: 2;
  display: flex;
  align-items: center;
  gap: 0.75rem;
  margin-top: 1rem;
  padding: 0.625rem 0.875rem;
  border: 1px solid var(--border);
  border-radius: calc(var(--radius) * 1.5);
  background: var(--popover);
  box-shadow: 0 4px 24px rgb(0 0 0 / 0.22);
}

@media (min-width: 60rem) {
  .plan {
    display: grid;
    grid-template-columns: minmax(0, 5fr) minmax(0, 7fr);
    gap: 2rem;
    align-items: start;
  }

  .outcome {
    position: sticky;
    top: 4rem;
    display: grid;
    gap: 1.125rem;
    max-height: calc(100dvh - 5rem);
    overflow-y: auto;
  }

  .outcome .summary { justify-content: space-between }
  .outcome .summary strong { font-size: 1.15rem }
  .outcome-bar { display: none }
}
