.tile { outline: none; transition: translate 0.28s ease-out }
.face { fill: #fdf2d6; transition: fill 0.3s }
.edge { fill: #c59f66; transition: fill 0.3s }
text { font: 700 37px var(--font-heading); text-anchor: middle; fill: var(--ink) }

.resting, .aboard { cursor: pointer }
.body { transition: translate 0.12s }
.tile:focus-visible .face { stroke: var(--ink); stroke-width: 4 }
@media (hover: hover) {
  .resting:hover .body, .aboard:hover .body { translate: 0 -4px }
}

/* Cargo keeps pace with the boat, and the bank waits until the ferryman's back is turned. */
:global(.under-way) .aboard { transition: translate var(--crossing) ease-in-out }
.loitering, .plotting, .troubling, .fleeing { transition: translate 0.65s ease-in-out calc(0.25s + var(--number) * 15ms) }

.loitering .face { fill: #e9e0c2 }
.plotting .face { fill: #f8d9a0 }
.plotting .body { animation: fidget 1.5s ease-in-out calc(var(--number) * -0.37s) infinite alternate }

.eyes { fill: white; stroke: var(--ink); stroke-width: 1.5; translate: 0 12px; transition: translate 0.2s }
.pupils { stroke-width: 5.5; stroke-linecap: round }
.plotting .eyes, .troubling .eyes { translate: 0 0; transition-delay: 0.9s }
.plotting .pupils { animation: glance 3.2s steps(1) calc(var(--number) * -0.9s) infinite }

.missing { animation: appear 0.5s 0.9s backwards }
.missing rect { fill: rgb(40 70 30 / 0.12); stroke: #3f6a33; stroke-width: 2; stroke-dasharray: 6 6 }
.missing text { fill: #3f6a33; opacity: 0.6 }

@keyframes fidget { from { rotate: -3deg } to { rotate: 3deg } }
@keyframes glance { 0% { translate: -2.5px 0 } 50% { translate: 2.5px 0 } }
@keyframes appear { from { opacity: 0 } }
