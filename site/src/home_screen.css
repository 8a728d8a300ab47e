.exercises {
  display: grid;
  grid-template-columns: repeat(auto-fill, minmax(min(20rem, 100%), 1fr));
  gap: 1.25rem;
  padding: 0;
  list-style: none;
}

.exercises li { position: relative; overflow: hidden; padding: 0 }
.exercises li:hover { border-color: var(--primary-text) }

.caption {
  display: grid;
  grid-template-columns: 1fr auto;
  gap: 0.25rem 0.75rem;
  align-items: start;
  padding: 1rem 1.25rem;
}

.caption p { grid-column: 1 / -1 }
.caption a { color: inherit; text-decoration: none; overflow-wrap: anywhere }

/* The link covers its whole card. */
.caption a::after { content: ""; position: absolute; inset: 0 }

.join {
  max-width: none;
  margin-block: 1.5rem;
  display: flex;
  flex-flow: row wrap;
  align-items: center;
  justify-content: space-between;
  background: var(--muted);
}

.entry { display: flex; align-items: start; gap: 0.5rem; max-width: 18rem }
.entry input { font-family: ui-monospace, monospace; text-transform: uppercase }
