.divided {
  display: grid;
  grid-template-columns: repeat(auto-fill, minmax(min(19rem, 100%), 1fr));
  gap: 1rem;
  padding: 0;
  list-style: none;
}

.divided li { display: grid; align-content: start; gap: 0.375rem; margin: 0 }
.divided p, .divided h3 { margin: 0 }
.divided .split-bar { margin-block: 0.5rem; font-weight: 700 }
.which { display: flex; align-items: center; gap: 0.75rem }

.was-cut { color: var(--cut) }
.was-kept { color: var(--primary-text) }

.split-bar {
  display: grid;
  grid-template-columns: 2.9em minmax(2rem, 1fr) 3.5em;
  align-items: center;
  gap: 0.375rem;
  white-space: nowrap;
}

.track { overflow: hidden; height: 0.625rem; border-radius: 1rem; background: var(--chart-1) }
.track > div { height: 100%; background: var(--cut); box-shadow: 2px 0 var(--card) }
