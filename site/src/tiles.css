.tile { outline: none; transition: translate 0.28s ease-out }
.face { fill: #fdf2d6; transition: fill 0.3s }
.edge { fill: #c59f66; transition: fill 0.3s }
text { font: 700 37px var(--font-heading); text-anchor: middle; fill: var(--ink) }

/* Boarding is quick, so that a typist's last letter is seated before Enter sends the boat off. */
.aboard { transition-duration: 0.16s }

.resting, .aboard { cursor: pointer }
.body { transition: translate 0.12s }
.tile:focus-visible .face { stroke: var(--ink); stroke-width: 4 }
@media (hover: hover) {
  .resting:hover .body, .aboard:hover .body { translate: 0 -4px }
}

/* Cargo keeps pace with the boat, and the bank waits until the ferryman's back is turned. */
:global(.under-way) .aboard { transition: translate var(--crossing) ease-in-out }
.loitering, .plotting, .troubling, .fleeing { transition: translate 0.65s ease-in-out calc(0.25s + var(--number) * 15ms) }

.loitering .face { fill: #e9e0c2 }
.plotting .face { fill: #f8d9a0 }
.plotting .body { animation: fidget 1.5s ease-in-out calc(var(--number) * -0.37s) infinite alternate }

.eyes { fill: white; stroke: var(--ink); stroke-width: 1.5; translate: 0 12px; transition: translate 0.2s }
.pupils { stroke-width: 5.5; stroke-linecap: round }
.plotting .eyes, .troubling .eyes { translate: 0 0; transition-delay: 0.9s }
.plotting .pupils { animation: glance 3.2s steps(1) calc(var(--number) * -0.9s) infinite }

.missing { animation: appear 0.5s 0.9s backwards }
.missing rect { fill: rgb(40 70 30 / 0.12); stroke: #3f6a33; stroke-width: 2; stroke-dasharray: 6 6 }
.missing text { fill: #3f6a33; opacity: 0.6 }

@keyframes fidget { from { rotate: -3deg } to { rotate: 3deg } }
@keyframes glance { 0% { translate: -2.5px 0 } 50% { translate: 2.5px 0 } }
@keyframes appear { from { opacity: 0 } }

/* In a mishap, the trouble's own letters turn red, and the others suffer in a way that suits it. */
.troubling .face { fill: #c9392c; transition-delay: var(--crossing) }
.troubling .edge { fill: #7e1f19; transition-delay: var(--crossing) }
.troubling text { fill: white; transition: fill 0.3s var(--crossing) }

.fleeing { --start: calc(var(--crossing) + 0.4s + var(--number) * 60ms) }
.fleeing .eyes { translate: 0 0; transition-delay: var(--crossing) }
:global(.mishap-wolf) .fleeing .body { animation: scamper 0.7s linear var(--start) infinite }
:global(.mishap-goat) .fleeing .body { animation: tumble 2.2s ease-out var(--start) infinite }
:global(.mishap-bees) .fleeing .body { animation: hop 0.3s ease-out var(--start) infinite alternate }
:global(.mishap-bear) .fleeing .body { animation: flatten 0.2s ease-in var(--start) forwards }
:global(.mishap-crow) .fleeing .body { animation: snatch 2.6s ease-in var(--start) infinite }
:global(.mishap-rat) .fleeing .body { animation: dwindle 1.6s steps(5) var(--start) forwards }
:global(.mishap-storm) .fleeing .body { animation: blow 1.3s ease-in-out var(--start) infinite }
:global(.mishap-eel) .fleeing .body { animation: jolt 0.14s var(--start) infinite alternate }
:global(.mishap-ghost) .fleeing .body,
:global(.mishap-fog) .fleeing .body { animation: fade 1.6s var(--start) forwards }
:global(.mishap-fire) .fleeing :is(.face, .edge) { fill: #3d322c; transition: fill 1.2s var(--start) }
:global(.mishap-fire) .fleeing text { fill: #f68b1f; transition: fill 1.2s var(--start) }
:global(.mishap-ice) .fleeing .face { fill: #cdeefb; transition: fill 0.8s var(--start) }
:global(.mishap-ice) .fleeing .edge { fill: #6db9dd; transition: fill 0.8s var(--start) }

@keyframes scamper { 25% { translate: -12px -14px; rotate: -12deg } 50% { translate: 0 0 } 75% { translate: 12px -14px; rotate: 12deg } }
@keyframes tumble { 20% { translate: 0 -70px } 40%, 100% { translate: 0 0; rotate: 360deg } }
@keyframes hop { to { translate: 0 -24px; rotate: 10deg } }
@keyframes flatten { to { scale: 1.12 0.4; translate: 0 17px } }
@keyframes snatch { 70%, 100% { translate: 60px -220px; rotate: 50deg; opacity: 0 } }
@keyframes dwindle { to { scale: 0.45; translate: 0 15px; rotate: 14deg } }
@keyframes blow { 35% { translate: -24px -30px; rotate: -40deg } 70% { translate: 12px -10px; rotate: 18deg } }
@keyframes jolt { from { translate: -2px 0; rotate: -5deg } to { translate: 2px -6px; rotate: 5deg } }
@keyframes fade { to { opacity: 0.22 } }

:global(.celebrating) .tile { cursor: default }
:global(.celebrating) .tile .eyes { translate: 0 0 }
:global(.celebrating) .tile .body { animation: cheer 1.6s ease-in-out calc(0.3s + var(--number) * 70ms) infinite }

@keyframes cheer { 15% { translate: 0 -20px } 30% { translate: 0 0 } }
