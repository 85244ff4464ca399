section { container-type: inline-size }
.scores { display: grid; grid-template-columns: 1fr auto 1fr; align-items: center; gap: 10px }

.team { display: grid; padding: 3px 4px; border: 2px solid transparent; border-radius: 12px; color: var(--faded); font-size: 0.8rem; text-align: center }
.team.playing { border-color: var(--ink); background: #ffffff14 }
.player { color: var(--ink); font-size: 0.95rem; font-weight: 700; line-height: 1.3 }
.score { color: var(--cream); font: 700 1.7rem/1.1 var(--font-heading) }

.clock { display: grid; justify-items: center; min-width: 6.2rem; color: var(--faded); font-size: 0.8rem }
.clock svg { width: 84px }
.course { fill: none; stroke: var(--faded); stroke-dasharray: 1 5; stroke-linecap: round; stroke-width: 1.5 }
.horizon { stroke: var(--faded); stroke-width: 2; stroke-linecap: round }
.sun { fill: var(--sun); transition: cx 0.8s, cy 0.8s }

/* There's room for two lines of news, so that the controls below don't jump about. */
.story { display: grid; align-content: center; min-height: 3.8rem; margin: 4px 0 -6px; line-height: 1.3; text-align: center }
.story p { margin: 0 }
.news { font-size: 0.875rem }
.prompt { color: var(--ink); font-weight: 700 }

.warning { margin: 8px 0 0; color: var(--sun); font-size: 0.8rem; text-align: center }

@container (width < 17.5rem) { .scores { gap: 2px } }

/* With no room between the sides, the sun goes beneath them. */
@container (width < 16rem) {
  .scores { display: flex; flex-wrap: wrap; align-items: stretch }
  .team { flex: 1 }
  .clock { order: 1; width: 100% }
}

@media (forced-colors: active) {
  .team:not(.playing) { border-color: Canvas }
  .course, .horizon { stroke: CanvasText }
  .sun { fill: CanvasText }
}
