.preparations { max-width: 34rem }

.invitation {
  display: flex;
  flex-wrap: wrap;
  align-items: center;
  justify-content: space-between;
  gap: 1rem;
  background: var(--selected);
}

.code {
  font: 700 clamp(1.75rem, 6vw, 2.75rem) / 1.2 ui-monospace, monospace;
  letter-spacing: 0.06em;
}
