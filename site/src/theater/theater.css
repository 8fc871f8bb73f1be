.theater { grid-area: theater; position: relative; margin: 0; container-type: size }
svg { display: block; width: 100%; height: 100% }
stop { transition: stop-color 1.5s }
.backdrop { fill: var(--glaze); animation: appear 1s }
.meander { fill: none; stroke: var(--clay); stroke-width: 1.8; opacity: 0.6 }

/* In one column, the stage stays in sight while the text scrolls under it. The margin crops the
   empty top of the picture, since the words go under it here. */
@media (max-width: 56rem), (max-height: 34rem) {
  .theater { position: sticky; top: 0; z-index: 1; background: var(--glaze); container-type: inline-size }
  svg { height: auto; max-height: 45dvh; margin-top: max(-7%, -5dvh) }

  /* That would leave no room to read under the finale's many lines. */
  .theater.finale { position: static }
}

/* Nor is there room in a short window, so the picture scrolls away and only the words stay. */
@media (max-height: 34rem) {
  .theater { top: -35dvh }
  svg { height: 40dvh; margin-top: -5dvh }
}
