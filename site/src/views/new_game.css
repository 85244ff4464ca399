fieldset { display: grid; gap: 6px }
.rival { display: flex; flex-wrap: wrap; align-items: center; gap: 12px; width: auto; padding: 8px 12px; border: 2px solid var(--panel-line); border-radius: 12px; cursor: pointer }
.rival:has(:checked) { border-color: var(--primary); background: #ffffff14 }
.rival span { flex: 1 }
.rival small { display: block; color: var(--faded); font-weight: 400 }
.caution { color: var(--sun) }
