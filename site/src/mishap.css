.apparition, .gloom { pointer-events: none }
.entrance { --motion: running; animation: burst 0.5s cubic-bezier(0.3, 1.5, 0.6, 1) var(--crossing) backwards }

.gloom { fill: #3a2a20; opacity: 0.25; animation: gather 0.6s calc(var(--crossing) - 0.3s) backwards }
.gloom-wolf, .gloom-eel { fill: #141c48; opacity: 0.55 }
.gloom-ghost { fill: #24123e; opacity: 0.62 }
.gloom-storm { fill: #1c2733; opacity: 0.42 }
.gloom-fire { fill: #5c1604; opacity: 0.5 }
.gloom-fog { fill: #eef1f2; opacity: 0.72 }
.gloom-ice { fill: #e4f5ff; opacity: 0.66 }

@keyframes burst { from { scale: 0 } }
@keyframes gather { from { opacity: 0 } }
