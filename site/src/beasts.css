/* A poster sets --motion to "paused", to hold its picture still. */
path, g { stroke-linecap: round; stroke-linejoin: round }

.line { fill: none; stroke: #2a1c14; stroke-width: 3.5 }
.dots { stroke: #2a1c14; stroke-width: 7 }
.legs { stroke-width: 12 }
.limbs { fill: none; stroke: #6a3f23; stroke-width: 32 }
.claws { stroke: #f6ecd8; stroke-width: 4 }
.tail { fill: none; stroke: #e3a09c; stroke-width: 8 }
.whiskers { stroke: #3b3532; stroke-width: 1.5 }
.eel { fill: none }
.cry { fill: none; stroke: #8d98ad; stroke-width: 4; animation: pulse 0.6s infinite alternate var(--motion) }
.sparks { fill: none; stroke: #ffd92e; stroke-width: 5; animation: pulse 0.4s infinite alternate var(--motion) }

.wag { transform-origin: -44px -20px; animation: wag 0.7s ease-in-out infinite alternate var(--motion) }
.howl { transform-origin: 4px -108px; rotate: -34deg; animation: howl 2.8s ease-in-out infinite var(--motion) }
.butt { transform-origin: 30px -108px; animation: butt 1.1s ease-in infinite var(--motion) }
.stamp { animation: stamp 1.1s ease-in-out infinite var(--motion) }
.hover { animation: hover 0.4s ease-in-out infinite alternate var(--motion) }
.flap { transform-origin: 0 -82px; animation: flap 0.4s ease-in-out infinite alternate var(--motion) }
.nibble { transform-origin: 10px -104px; animation: nibble 0.16s infinite alternate var(--motion) }
.wriggle { animation: wriggle 0.9s ease-in-out infinite var(--motion) }
.buzz { animation: buzz 1.1s linear calc(var(--number) * -0.31s) infinite var(--motion) }

@keyframes pulse { to { opacity: 0.2 } }
@keyframes wag { to { rotate: 12deg } }
@keyframes howl { 70% { rotate: -40deg } 85% { rotate: -4deg } }
@keyframes butt { 50% { rotate: -14deg } 65% { rotate: 42deg; translate: 8px 0 } }
@keyframes stamp { 25% { rotate: -9deg; translate: 0 -10px } 50% { rotate: 0deg; translate: 0 0 } 75% { rotate: 9deg; translate: 0 -10px } }
@keyframes hover { to { translate: 0 -12px } }
@keyframes flap { to { scale: 1 0.15 } }
@keyframes nibble { to { rotate: 7deg } }
@keyframes wriggle { 25% { transform: skewX(8deg) } 75% { transform: skewX(-8deg) } }
@keyframes buzz { 25% { translate: 16px -10px } 50% { translate: 2px 9px } 75% { translate: -14px -8px } }
