section { overflow-y: auto; scrollbar-width: thin; scrollbar-color: var(--panel-line) transparent }

h2 { margin: 0; font-size: 0.95rem }
.nobody { display: grid; justify-items: center; gap: 8px; padding: 20px 16px 4px; color: var(--faded); font-size: 0.875rem; text-align: center }
.nobody p { margin: 0 }

/* A picture that leaves too little room for its list gets a row of its own, and grows to fill it. */
.pile { display: flex; flex-wrap: wrap; align-items: center; gap: 6px 12px; padding-top: 8px }
.pile svg { flex-grow: 1 }
.pile ul { flex: 1000 1 44% }
.pile + .pile { margin-top: 8px; border-top: 1px solid var(--panel-line) }
svg { flex: none; align-self: start; max-width: 100%; height: auto; max-height: 245px }
ul { margin: 0; padding: 0; font-size: 0.85rem; line-height: 1.25; list-style: none }
li + li { margin-top: 5px }
b { color: var(--ink) }

.water { fill: #2f9295 }
.skin { fill: var(--skin); stroke: var(--outline); stroke-width: 1.5 }
.squashed .skin { fill: color-mix(in srgb, var(--shade) 82%, #3c5560) }
.line { fill: none; stroke: var(--outline); stroke-width: 1.8; stroke-linecap: round }
.white { fill: #fffdf2 }
.pupil { fill: #18210f }
text { fill: #1c1a08; font: 800 16px var(--font-heading); text-anchor: middle }
.arm { fill: none; stroke: var(--skin); stroke-width: 3.5; stroke-linecap: round; stroke-linejoin: round }
.arm .edge { stroke: var(--outline); stroke-width: 6 }
