.arrow { color: var(--same); filter: drop-shadow(0 0 2px #050b14); animation: appear 0.25s }
line { stroke: currentColor; stroke-width: 4.5; stroke-linecap: round }
.head { fill: currentColor; stroke: currentColor; stroke-width: 2; stroke-linejoin: round }

[data-kind="swaps"] { color: var(--mischief) }
[data-kind="held"] { color: var(--chosen) }
[data-kind="clashing"], [data-kind="rejected"] { color: var(--trouble) }
[data-kind="rejected"] line { stroke-width: 3; stroke-dasharray: 9 9 }
[data-kind="disputed"] { color: var(--flashlight); filter: drop-shadow(0 0 6px #ffb938) }
[data-kind="disputed"] line, [data-kind="disputed"] .head { stroke-width: 8 }

@keyframes appear { from { opacity: 0 } }

.spark { fill: #fff6d6; stroke: #ffb93888; stroke-width: 7; paint-order: stroke; opacity: 0; animation: travel ease-in-out }

@keyframes travel {
  from { translate: var(--distance) 0; opacity: 0 }
  15%, 85% { opacity: 1 }
  to { translate: 0 0; opacity: 0 }
}

@media (prefers-reduced-motion: reduce) { .spark { display: none } }
