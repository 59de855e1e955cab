.meadow { fill: var(--grass) }
.cloud { fill: #fffdf5; opacity: 0.85; animation: drift 40s ease-in-out infinite alternate }
.tuft { fill: none; stroke: #6c9a47; stroke-width: 2; stroke-linecap: round }
.posts { stroke: #6b4226; stroke-width: 8; stroke-linecap: round }
.ripple { fill: none; stroke: #e2f6f2; stroke-width: 2; stroke-linecap: round; opacity: 0.45 }

/* The distance is the width of the ripples' pattern, so the loop has no seam. */
.current { animation: flow 16s linear infinite }

.reeds { fill: none; stroke: #4d7f44; stroke-width: 3; stroke-linecap: round; animation: sway 3.4s ease-in-out infinite alternate }
.heads { stroke: #6b4226; stroke-width: 7 }

@keyframes drift { to { transform: translateX(70px) } }
@keyframes flow { to { transform: translateX(260px) } }
@keyframes sway { from { transform: rotate(-3deg) } to { transform: rotate(4deg) } }
