.welcome {
  display: grid;
  align-content: center;
  gap: 1.5rem 3rem;
  max-width: 72rem;
  min-height: 100dvh;
  margin-inline: auto;
  padding: 1.25rem;
}

h1 { font-size: clamp(2rem, 5vw, 3.25rem) }
hgroup p { max-width: 32rem; margin-top: 0.5rem; font-size: 1.15rem }
.picture { overflow: clip; border-radius: calc(var(--radius) * 2) }

@media (min-width: 56rem) {
  .welcome { grid-template-columns: minmax(0, 1fr) 23rem }
  hgroup { align-self: end }
  .picture { align-self: start }
  .form { grid-area: 1 / 2 / 3; align-self: center }
}
