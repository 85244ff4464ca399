.guide { pointer-events: none }
.slack .dot, .slack .landing, .slack .reach, .slack .wash { opacity: 0.2 }

.chosen, .track, .band { fill: none; stroke: var(--cream); stroke-linecap: round }
.chosen { stroke-width: 4 }
.track { stroke-width: 10; opacity: 0.2 }
.band { stroke: var(--sun); stroke-width: 7 }
.thumb { fill: var(--sun); stroke: #4a3405; stroke-width: 2.5 }

.dot { fill: var(--cream); stroke: #0b3b45; stroke-width: 1 }
.dot.sliding { fill: #9ff3f5 }
.landing { fill: #ffffff26; stroke: var(--cream); stroke-width: 3; stroke-dasharray: 8 7 }
.landing.home { fill: #ffd45e59; stroke: var(--sun); stroke-dasharray: none }

.reach { fill: #9ff3f51f; stroke: #9ff3f5; stroke-width: 2.5 }
.wash circle { fill: #0b3b4566; stroke: var(--ink); stroke-width: 3; stroke-dasharray: 8 7 }
.wash text { fill: var(--ink); font: 800 24px var(--font-heading); text-anchor: middle }
