.scene { display: block; width: 100%; height: 100%; overflow: visible; user-select: none; touch-action: manipulation; -webkit-tap-highlight-color: transparent }
.hollow { fill: rgb(40 70 30 / 0.13); animation: appear 0.6s }

@keyframes appear { from { opacity: 0 } }
