section { display: grid; gap: 10px; container-type: inline-size }

.frogs { display: grid; grid-template-columns: repeat(6, minmax(0, 56px)); justify-content: space-between; gap: 4px }
.frogs button { padding: 2px; border: 2px solid transparent; border-radius: 50% }
.perch { fill: #8a5a35 }
svg { display: block; width: 100%; height: auto }

.presses { display: grid; grid-template-columns: repeat(4, minmax(0, 1fr)); gap: 6px }
.presses button { display: grid; justify-items: center; padding: 6px 4px 3px; border: 2px solid var(--panel-line); border-radius: 10px }
.presses svg { max-width: 72px }
.presses span { font-size: 0.85rem; line-height: 1.15; text-align: center }
.presses small { display: block; font-size: 0.72rem; white-space: nowrap }
.arc, .slide { fill: none; stroke: currentColor; stroke-width: 9; stroke-linecap: round }
.arc { stroke-dasharray: 0 17 }

.sliders { display: grid; grid-template-columns: auto 1fr 4.9em; align-items: center; gap: 2px 10px; font-size: 0.875rem }
.sliders input { width: 100%; min-width: 0 }
.reading { color: var(--faded); text-align: right; white-space: nowrap; font-variant-numeric: tabular-nums }

.go { display: flex; flex-wrap: wrap; align-items: center; justify-content: space-between; gap: 12px }
#hop { flex: 1; border: 0; background: var(--skin); color: #1c1a08; font-weight: 700 }
.go label { font-size: 0.875rem; white-space: nowrap }

/* Large text gets two presses to a row, and a row for each slider and for Hop. */
@container (width < 16rem) {
  .presses { grid-template-columns: repeat(2, minmax(0, 1fr)) }
  .sliders { grid-template-columns: 1fr auto; grid-auto-flow: dense }
  .sliders input { grid-column: 1 / -1 }
  #hop { flex-basis: 100% }
}

@media (forced-colors: none) {
  .frogs [aria-pressed="true"], .presses [aria-pressed="true"] { border-color: var(--ink); background: #ffffff14 }
  .frogs button:disabled { opacity: 0.6 }
  .presses button:disabled { opacity: 0.45 }
  .presses small { color: var(--faded) }
  .slide { stroke: #62d3d6 }
  #hop[aria-disabled="true"] { opacity: 0.35 }
}

/* In high contrast, a button that can't be used has a dashed edge, and doesn't fade. */
@media (forced-colors: active) {
  .frogs button, .presses button, #hop { border: 2px solid ButtonText; opacity: 1 }
  .frogs button:disabled, .presses button:disabled, #hop[aria-disabled="true"] { border: 2px dashed GrayText; color: GrayText }
}
