.theater { grid-area: theater; position: relative; margin: 0; container-type: inline-size }
svg { display: block; width: 100%; height: 100% }
stop { transition: stop-color 1.5s }
.backdrop { fill: var(--glaze); animation: appear 1s }
.meander { fill: none; stroke: var(--clay); stroke-width: 1.8; opacity: 0.6 }
