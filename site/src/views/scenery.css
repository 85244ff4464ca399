.grass { fill: #477a3a }
.shore { stroke: #d8cf98; stroke-width: 7 }
.wavelet, .wake { fill: none; stroke: #d6fff4; stroke-width: 2.5; stroke-linecap: round; opacity: 0.2 }
.wake { stroke-dasharray: 70 26 14 26 }
.pad { fill: #2c8a68; stroke: #237457; stroke-width: 2; stroke-linejoin: round; opacity: 0.75 }
.stone { fill: #9aa398; stroke: #66705f; stroke-width: 2 }
.reed, .leaf { fill: #6fa846; stroke: #35632a; stroke-width: 1.5 }
.cattail { stroke: #6b4226; stroke-width: 8; stroke-linecap: round }
.petal { fill: #ffd9e4; stroke: #e590ae; stroke-width: 1.2 }
.pollen { fill: var(--sun) }

.trunk-shadow { fill: #06323d; opacity: 0.35 }
.bark { fill: #8a5a35; stroke: #4a2c16; stroke-width: 3 }
.twig, .grain, .sheen { fill: none; stroke-linecap: round }
.twig { stroke: #5f3b1f; stroke-width: 7 }
.grain { stroke: #5f3b1f; stroke-width: 2.5 }
.sheen { stroke: #a9764a; stroke-width: 8 }
.cut { fill: #e6c08a; stroke: #4a2c16; stroke-width: 2 }
.ring { fill: none; stroke: #b98a55; stroke-width: 2 }

.dusk { fill: #24124d; transition: opacity 1.5s }
.firefly { fill: #fff7b0; stroke: #ffe86640; stroke-width: 11; animation: drift 3.1s ease-in-out infinite alternate }
@keyframes drift { to { translate: 22px -16px; opacity: 0.25 } }
@media (prefers-reduced-motion: reduce) { .firefly { animation: none } }
