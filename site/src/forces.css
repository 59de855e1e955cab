path { stroke-linecap: round; stroke-linejoin: round }

.flicker { animation: flicker 0.5s ease-in-out calc(var(--number, 0) * -0.17s) infinite alternate var(--motion) }
.ember { animation: rise 1.3s linear calc(var(--number) * -0.35s) infinite var(--motion) }
.haunt { animation: haunt 1.4s ease-in-out infinite alternate var(--motion) }
.rain { stroke: #7fb7e6; stroke-width: 4; stroke-dasharray: 14 16; animation: rain 0.3s linear infinite var(--motion) }
.bolt { animation: strike 1.6s infinite var(--motion) }
.frown { fill: none; stroke: #252a36; stroke-width: 5 }
.lids { fill: none; stroke: #6f7d87; stroke-width: 5 }
.wisp { stroke: #b9c4ca; stroke-width: 15; animation: waft 2s ease-in-out calc(var(--number) * -1.3s) infinite alternate var(--motion) }
.glint { stroke: #6db9dd; stroke-width: 3.5; animation: glint 0.9s calc(var(--number) * -0.3s) infinite alternate var(--motion) }

@keyframes flicker { to { transform: scale(0.92, 1.08) skewX(-6deg) } }
@keyframes rise { to { translate: 8px -70px; opacity: 0 } }
@keyframes haunt { to { translate: 0 -14px; rotate: 5deg; opacity: 0.75 } }
@keyframes rain { from { transform: translate(7px, -29px) } }
@keyframes strike { 45% { opacity: 1 } 60%, 95% { opacity: 0 } }
@keyframes waft { from { translate: -10px 0 } to { translate: 14px 0 } }
@keyframes glint { to { opacity: 0.2 } }
