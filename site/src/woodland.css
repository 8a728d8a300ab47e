.framed {
  display: grid;
  justify-items: start;
  overflow: clip;
  border-radius: var(--radius);
  background: var(--sky);
}

/* These stay above the picture, where they can't cover a star. */
.framed .segmented { order: -1; margin: 0.375rem 0.375rem 0 }

.woodland {
  display: block;
  width: 100%;
  background: linear-gradient(var(--sky), light-dark(#f8f4e0, #27332f));
}

.hills { fill: light-dark(#d5e2cc, #26382f) }
.ground { fill: light-dark(#cdd29a, #353f27) }
.trunk { fill: light-dark(#66503a, #937a5e) }
.crown { fill: var(--swatch); stroke: rgb(0 0 0 / 0.18); stroke-width: 0.6 }
.outlined .crown { stroke: #fffbe6; stroke-width: 2; stroke-linejoin: round }
.shade { fill: rgb(0 0 0 / 0.13) }
.star { fill: var(--star); stroke: #4d3c00; stroke-linejoin: round }

.standing { transition: opacity 0.5s ease-in, rotate 0.5s ease-in }
.felled .standing { opacity: 0; rotate: 70deg }
.stump { fill: var(--cut); opacity: 0 }
.felled .stump { opacity: 1 }

@media (prefers-reduced-motion: reduce) {
  .standing { transition: none }
}
