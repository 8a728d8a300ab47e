.unsaved {
  position: sticky;
  top: 3.75rem;
  z-index: 2;
  display: grid;
  grid-template-columns: 1fr auto;
  align-items: center;
  gap: 0.25rem 0.75rem;
  padding: 0.625rem 0.875rem;
  border: 1px solid var(--warning-mark);
  border-radius: var(--radius);
  background: var(--warning-soft);
}

/* The list goes below the buttons, so that Discard doesn't move under a thumb as it grows. */
.unsaved ul {
  grid-area: 2 / 1 / auto / -1;
  display: flex;
  flex-wrap: wrap;
  column-gap: 0.5rem;
  margin: 0;
  padding: 0;
  list-style: none;
  font-size: 0.85rem;
}

/* In a low window, it would cover the trees that are still to be ticked. */
@media (max-height: 36rem) {
  .unsaved { position: static }
}
