.theater { grid-area: theater; position: relative; margin: 0; container-type: size }
svg { display: block; width: 100%; height: 100% }
stop { transition: stop-color 1.5s }
.backdrop { fill: var(--glaze); animation: appear 1s }
.meander { fill: none; stroke: var(--clay); stroke-width: 1.8; opacity: 0.6 }

/* On a narrow screen, the stage stays in sight while the book scrolls under it. */
@media (max-width: 56rem) {
  .theater { position: sticky; top: 0; z-index: 1; background: var(--glaze); container-type: inline-size }
  svg { height: auto; max-height: 45dvh; margin-top: -7% }
}

/* That would leave no room to read in a short window, or under the finale's many lines. */
@media (max-width: 56rem) { .theater.finale { position: relative } }
@media (max-height: 34rem) { .theater { position: relative } }
