.scene { display: block; width: 100%; height: 100%; overflow: visible; user-select: none; touch-action: manipulation; -webkit-tap-highlight-color: transparent }
.signpost path { stroke: #6b4226; stroke-width: 12; stroke-linecap: round }
.signpost rect { fill: var(--wood); stroke: #5c3820; stroke-width: 4 }
.signpost text { fill: var(--paper); font: 700 25px var(--font-heading); text-anchor: middle }
.signpost .warning { fill: #ffd9a0; font-size: 21px; font-weight: 400 }

.hollow { fill: rgb(40 70 30 / 0.13); animation: appear 0.6s }

@keyframes appear { from { opacity: 0 } }
