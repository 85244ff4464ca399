.board { display: block; width: 100%; height: auto; border-radius: 20px; user-select: none; touch-action: none }
.ready { cursor: grab }
.dragging, .dragging .ready { cursor: grabbing }
.halo { fill: #fffbe0; opacity: 0.4 }
.shadow { fill: #04262e; opacity: 0.35 }

.tally circle { fill: var(--night); stroke: var(--cream); stroke-width: 2 }
.tally text { fill: var(--cream); font: 700 16px var(--font-heading); text-anchor: middle }

.ripple { fill: none; stroke: #e6fff8; stroke-width: 3; opacity: 0; animation: ripple 0.5s ease-out }
.ripple.late { animation-delay: 0.12s }
@keyframes ripple { from { opacity: 0.8 } to { scale: 2.1 } }

.splash { fill: #e6fff833; stroke: #f2fffb; stroke-width: 9 }

.cheering { animation: cheer 0.35s ease-out 12 alternate }
@keyframes cheer { to { translate: 0 -26px; scale: 1.3 } }

@media (prefers-reduced-motion: reduce) { .ripple, .cheering { animation: none } }
