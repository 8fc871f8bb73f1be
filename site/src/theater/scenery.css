.light { fill: #fff0cf; opacity: 0.8 }
.far { fill: #33241f }
.sail { fill: var(--cream); opacity: 0.75 }
.oars, .gulls { fill: none; stroke: #33241f; stroke-width: 2.5; stroke-linecap: round }
.incised { fill: none; stroke: var(--clay); stroke-width: 1.2; opacity: 0.7 }

.sea { fill: #24404d; opacity: 0.4; animation: swell 5s ease-in-out infinite alternate }
.sea.near { animation-direction: alternate-reverse }
.afloat { animation: pitch 2.8s ease-in-out infinite alternate }
.rain { stroke: #e9f1f5; stroke-width: 1.3; stroke-dasharray: 20 50; opacity: 0.4; animation: fall 0.3s linear infinite }
.flame { animation: flicker 0.9s ease-in-out infinite alternate }
.door { fill: #4a2c1e; transform-origin: -42px 0; transition: transform 1s }
.door.open { transform: scaleX(0.18) }

@keyframes swell { to { transform: translateX(36px) } }
@keyframes pitch { from { transform: rotate(-2deg) } to { transform: rotate(3deg) } }
@keyframes fall { to { transform: translate(-14px, 68.6px) } }
@keyframes flicker { from { transform: skewX(-5deg) scaleY(0.92) } to { transform: skewX(5deg) scaleY(1.08) } }
