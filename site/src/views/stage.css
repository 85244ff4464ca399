.advice, .banner { position: absolute; left: 50%; width: max-content; max-width: 92%; margin: 0; translate: -50% 0; text-align: center; pointer-events: none }

/* The advice only grows with large text as far as the pond has room, or it would cover the frogs. */
.advice { top: 28%; padding: 0.6em 1.2em; border-radius: 14px; background: #0c2d33c4; font-size: clamp(min(0.75rem, 4cqw), 2.1cqw, 1.1rem) }
.advice b { display: block; color: var(--sun); font-size: 1.15em }

/* The banner fades, so that it doesn't hide how the frogs ended up. */
.banner { top: 52%; padding: 0.15em 0.7em; border-radius: 0.5em; background: #10182ecc; color: var(--sun); font: 800 7cqw var(--font-heading); animation: pop 0.5s cubic-bezier(0.3, 1.8, 0.5, 1), fade 0.8s 4s forwards }
@keyframes pop { from { scale: 0.4; opacity: 0 } }
@keyframes fade { to { opacity: 0 } }
@media (prefers-reduced-motion: reduce) { .banner { animation: fade 0.8s 4s forwards } }
