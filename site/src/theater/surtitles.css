figcaption { position: absolute; inset: 0 0 auto; display: grid; align-content: center; min-height: 12% }

/* As the finale's lines pile up, they bring the dark down over the sky. */
figcaption.layered { padding-bottom: 7cqh; background: linear-gradient(var(--glaze) 30%, rgb(20 14 11 / 0.82) calc(100% - 7cqh), transparent) }
.layered p { font-size: min(2.2cqw, 3.4cqh) }

/* Forecasts take room from the stage, but the words stay large enough to read. */
p {
  margin: 0;
  color: var(--refrain);
  font-size: max(min(2.6cqw, 4.1cqh), 0.75rem);
  font-style: italic;
  line-height: 1.25;
  text-align: center;
}

small { margin-right: 0.6em; color: var(--faded); font-size: max(0.55em, 0.65rem); font-style: normal; letter-spacing: 0.1em; text-transform: uppercase }
.singing .syllable { animation: sung 0.9s backwards }

@keyframes sung {
  0% { color: color-mix(in srgb, var(--refrain) 45%, var(--glaze)) }
  10% { color: white; text-shadow: 0 0 0.6em var(--refrain) }
}

/* There's no room over a small stage, so the words go under it. */
@media (max-width: 56rem), (max-height: 34rem) {
  figcaption { position: static; min-height: 2.6rem }
  figcaption.layered { gap: 0.3rem; padding: 0; background: none }
  p, .layered p { font-size: 0.95rem }
  .second { display: block }
}

/* A short window has to hold all six of the finale's refrains, so each takes one line if it can. */
@media (max-height: 34rem) {
  figcaption { min-height: 0 }
  figcaption.layered { gap: 0 }
  p, .layered p { font-size: clamp(0.8rem, 2.2cqw, 0.95rem) }
  .second { display: inline-block }
}
