.unsaved {
  position: sticky;
  top: 3.75rem;
  z-index: 2;
  display: flex;
  align-items: center;
  justify-content: space-between;
  gap: 0.75rem;
  padding: 0.625rem 0.875rem;
  border: 1px solid var(--warning-mark);
  border-radius: var(--radius);
  background: var(--warning-soft);
}

.unsaved button { flex: none }
