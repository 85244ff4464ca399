.body, .lid, .toes { fill: var(--skin); stroke: var(--outline); stroke-width: 2 }
.toes { stroke-width: 1.5 }
.haunch, .spots { fill: var(--shade) }
.line, .stripes, .legs { fill: none; stroke-linecap: round; stroke-linejoin: round }
.line { stroke: var(--outline); stroke-width: 2.2 }
.stripes { stroke: var(--outline); stroke-width: 3; opacity: 0.5 }
.legs { stroke: var(--shade); stroke-width: 8 }
.white { fill: #fffdf2 }
.pupil { fill: #18210f }
text { fill: var(--outline); font: 800 24px var(--font-heading); text-anchor: middle }
@media (forced-colors: active) { text { fill: black } }

.squashed .body, .squashed .lid, .squashed .toes { fill: color-mix(in srgb, var(--shade) 82%, #3c5560) }

.swirl { fill: none; stroke: #18210f; stroke-width: 1.6; stroke-linecap: round }
.stars { fill: #fff27a; stroke: #4a3405; stroke-width: 1.5; stroke-linejoin: round; animation: reel 4s linear infinite }
@keyframes reel { to { rotate: 360deg } }
@media (prefers-reduced-motion: reduce) { .stars { animation: none } }
