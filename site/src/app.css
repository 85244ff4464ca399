/* The page has three layouts. Each builds on the one before, so their order here matters.

   Wide      The window is over 56.25em wide. The panels stand beside the pond at a fixed width,
             and the whole is centered.
   Compact   It's 56.25em or less, like a phone on its side. The panels stand beside the pond, take
             the width that it leaves, and have less room round them.
   Stacked   It's 56.25em or less and upright, or under 40em in any shape. The scoreboard goes above
             the pond, and the other panels go below.

   Widths that have to hold words are in em or rem, so that they grow with the text. At its ordinary
   size an em is 16px, which makes those limits 900px and 640px. */

/* Wide. The pond is as large as the window's height allows. */
main {
  --pond-shape: 1.2; /* Its picture is 960 by 800. */
  --least-pond-height: 280px;
  --header-height: 44px;
  --row-gap: 8px;
  --padding-top: 12px;
  --padding-bottom: 20px;
  --height-in-view: calc(100dvh - var(--padding-top) - var(--padding-bottom));
  --height-under-header: calc(var(--height-in-view) - var(--header-height) - var(--row-gap));

  display: grid;
  grid-template-areas: "header header" "stage scoreboard" "stage other-panels";
  grid-template-rows: minmax(var(--header-height), auto) auto 1fr;
  grid-template-columns: minmax(0, calc(max(var(--least-pond-height), var(--height-under-header)) * var(--pond-shape))) 23.25rem;
  justify-content: center;
  gap: var(--row-gap) 16px;
  margin-block: auto;
  padding: var(--padding-top) 16px var(--padding-bottom);
  background: var(--night);
  color: var(--cream);
}

/* This holds the header, the pond and the scoreboard, so that the stacked layout can fit them to
   the window together. Here it has no box of its own, which makes each a cell of the grid. */
.first-screen { display: contents }

header { grid-area: header; display: flex; align-items: center; gap: 4px }
h1 { margin: 0 auto 0 0; font-size: 1.5rem; white-space: nowrap }
.stage { grid-area: stage; position: relative; container-type: inline-size; align-self: start }
.scoreboard { grid-area: scoreboard; margin-bottom: 2px }
.other-panels { grid-area: other-panels; display: flex; flex-direction: column; gap: 10px }

/* The side view takes the height that's left beside the pond, and scrolls if its piles need more. */
.side-view { flex: 1 0 0; min-height: 10.625rem }

/* Compact. The side view is as tall as its piles, and it's the page that scrolls. */
@media (max-width: 56.25em) {
  main {
    --padding-top: 8px;
    --padding-bottom: 8px;

    grid-template-columns: minmax(0, calc(var(--height-under-header) * var(--pond-shape))) minmax(18rem, 1fr);
    column-gap: 8px;
    margin: 0;
    padding-inline: 8px;
  }

  h1 { font-size: 1rem; line-height: 1.1; white-space: normal }
  .scoreboard { margin: 0 }
  .other-panels { gap: var(--row-gap) }
  .side-view { flex: none; min-height: 0 }
}

/* Stacked. The pond is as wide as the window, unless that would make it taller than the window. */
@media (max-width: 56.25em) and (orientation: portrait), (width < 40em) {
  main, .first-screen { display: flex; flex-direction: column; gap: var(--row-gap) }
  header, .scoreboard { order: -1 }
  .stage { align-self: center; width: min(100%, var(--height-in-view) * var(--pond-shape)) }

  /* It also shrinks to what the header and the scoreboard leave in view. A window that's over twice
     as tall as it's wide has room anyway. One that's under 34.5em would leave the pond too little:
     that's 552px, just short of the least upright screen that README.md promises to fit. */
  @media (min-aspect-ratio: 1 / 2) and (min-height: 34.5em) {
    .first-screen { container-type: inline-size; max-height: var(--height-in-view) }
    .stage { flex: 0 1 calc(100cqw / var(--pond-shape)); width: auto; min-height: 0; aspect-ratio: var(--pond-shape) }
  }
}

/* With large text in a small window, the title gets a row of its own. */
@media (width < 20em) {
  header { flex-wrap: wrap }
  h1 { width: 100% }
}
