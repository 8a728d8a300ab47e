.comparison { --gap: 0.625rem }
h2, p { margin: 0 }
h2 { font-size: 1.1rem }
.cut { color: var(--cut) }
.crop { color: var(--crop) }

/* A long species would push the marks out of sight. */
.comparison :global(td.card-top) { white-space: normal; overflow-wrap: anywhere }

/* So would the usual gaps, beside the list of trees. */
@media (min-width: 60rem) {
  .comparison :global(:is(th, td):not(:first-child)) { padding-inline-start: 0.75rem }
}
