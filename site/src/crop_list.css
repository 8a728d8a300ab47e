.crop-trees { --gap: 0.625rem }
h2, p { margin: 0 }
h2 { font-size: 1.1rem }
ul { display: grid; gap: 0.75rem; margin: 0; padding: 0; list-style: none }
li { display: flex; align-items: start; gap: 0.75rem }
.tag { background: var(--crop); color: var(--background) }
.facts { flex: 1; min-width: 0; overflow-wrap: anywhere }
.release { float: right; margin-left: 0.5rem; font-variant-numeric: tabular-nums }
