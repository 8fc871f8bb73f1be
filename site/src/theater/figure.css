.figure { --skin: var(--glaze); --trim: #8c2f2a; animation: appear 1s }
.figure, .figure g[style], .body { transition: transform 1.1s ease-in-out }
.woman { --skin: var(--cream) }
.lykos { --trim: #3f7480 }
.ione { --trim: #d9a441 }
.melitta { --trim: #7b6f66 }
.fallen .body { transform: translate(88px, -20px) rotate(-90deg) }

.skin { fill: var(--skin) }
.robe, .hair { fill: var(--glaze) }
.trim { fill: var(--trim) }
.gold { fill: #f6d27a }
.cloth { fill: #b5402f }
.eye { fill: var(--cream) }
.woman .eye, .fallen .eye { fill: var(--glaze) }
.fold { fill: none; stroke: var(--clay); stroke-width: 1; opacity: 0.75 }
.chain { fill: none; stroke: var(--cream); stroke-width: 4; stroke-dasharray: 2 5; stroke-linecap: round }

text {
  fill: var(--cream);
  stroke: var(--glaze);
  stroke-width: 12;
  stroke-linejoin: round;
  paint-order: stroke;
  font-size: 14px;
  letter-spacing: 0.12em;
  text-anchor: middle;
  text-transform: uppercase;
}

.kneel .crown { display: none }

@media (max-width: 40rem) { text { font-size: 22px; letter-spacing: 0.02em } }
