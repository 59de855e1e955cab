.boat { transition: translate 0.35s ease-in-out }
.rowing, .alarmed { transition-duration: var(--crossing) }
.wake { fill: #e2f6f2; opacity: 0.35; transform-box: fill-box; transform-origin: center; animation: lap 2.6s ease-in-out infinite alternate }
.seat { fill: rgb(255 255 255 / 0.14); stroke: rgb(255 255 255 / 0.7); stroke-width: 2; stroke-dasharray: 6 6 }
.plank { stroke: #6b3e22; stroke-width: 2 }
.gunwale { fill: none; stroke: #c9452f; stroke-width: 8; stroke-linecap: round }
.mouth { opacity: 0 }

.rowing .oar { animation: stroke 0.55s ease-in-out infinite }
.rowing .ferryman { animation: lean 0.55s ease-in-out infinite }
.rowing .wake { animation-duration: 0.3s }

.alarmed .oar { animation: stroke 0.55s ease-in-out 2 }
.alarmed .mouth { opacity: 1; transition: opacity 0.1s var(--crossing) }
.alarmed .hat { animation: toss 0.9s ease-out var(--crossing) }

.glad .mouth { opacity: 1 }
.glad .hat { animation: toss 1.2s ease-in-out 3 }

@keyframes lap { to { scale: 1.05 1.25 } }
@keyframes stroke { 50% { rotate: -32deg } }
@keyframes lean { 50% { rotate: -6deg } }
@keyframes toss { 45% { translate: 0 -46px; rotate: -9deg } }
