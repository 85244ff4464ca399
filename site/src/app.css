/* The pond is as large as the window's height allows, but at least 280 high, and the panels stand
   beside it. Widths that have to hold words are in em or rem, so that they grow with the text. */
main {
  display: grid;
  grid-template: "header header" minmax(44px, auto) "stage above" auto "stage below" 1fr / minmax(0, max(336px, (100dvh - 84px) * 1.2)) 23.25rem;
  justify-content: center;
  gap: 8px 16px;
  margin-block: auto;
  padding: 12px 16px 20px;
  background: var(--night);
  color: var(--cream);
}

.game { display: contents }
header { grid-area: header; display: flex; align-items: center; gap: 4px }
h1 { margin: 0 auto 0 0; font-size: 1.5rem; white-space: nowrap }
.stage { grid-area: stage; position: relative; container-type: inline-size; align-self: start }
.above { grid-area: above; margin-bottom: 2px }
.below { grid-area: below; display: flex; flex-direction: column; gap: 10px }

@media (max-width: 56.25em) {
  main { grid-template-columns: minmax(0, calc((100dvh - 68px) * 1.2)) minmax(18rem, 1fr); gap: 8px; margin: 0; padding: 8px }
  h1 { font-size: 1rem; line-height: 1.1; white-space: normal }
  .above { margin: 0 }
  .below { gap: 8px }
}

/* With no room beside the pond, the scoreboard goes above it and the other panels below. */
@media (max-width: 56.25em) and (orientation: portrait), (width < 40em) {
  main, .game { display: flex; flex-direction: column; gap: 8px }
  header, .above { order: -1 }
  .stage { align-self: center; width: min(100%, (100dvh - 16px) * 1.2) }

  /* The pond shrinks to what the scoreboard leaves of the screen. A narrow screen has room anyway,
     and a very short one would have too little left. */
  @media (min-aspect-ratio: 1 / 2) and (min-height: 34.5em) {
    .game { container-type: inline-size; max-height: calc(100dvh - 16px) }
    .stage { flex: 0 1 calc(100cqw / 1.2); width: auto; min-height: 0; aspect-ratio: 1.2 }
  }
}

@media (width < 20em) {
  header { flex-wrap: wrap }
  h1 { width: 100% }
}
