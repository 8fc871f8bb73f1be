@import "stet/look";

/* The colors are those of a Greek vase: black glaze, terracotta and a little white. */
@palette { color: #e08a4c; gray: warm }

:root {
  --glaze: #140e0b;
  --panel: #201712;
  --edge: #44322a;
  --clay: #e08a4c;
  --cream: #f3e4c8;
  --faded: #bba68e;
  --font-sans: "Iowan Old Style", "Palatino Linotype", Palatino, Georgia, "Liberation Serif", serif;
  --font-heading: var(--font-sans);
  --font-size: 17px;
  --radius: 4px;
}

html, body { background: var(--glaze) }

.playhouse {
  display: grid;
  grid-template-rows: auto minmax(0, 1fr);
  max-width: 110rem;
  height: 100dvh;
  max-height: 68vw;
  margin: auto;
  padding: 0 1rem 1rem;
  background: var(--glaze);
  color: var(--cream);
}

.playhouse > header { display: flex; align-items: center; gap: 0.25rem; min-height: 3.25rem }

h1 {
  margin: 0 auto 0 0;
  color: var(--clay);
  font-size: 1.05rem;
  font-weight: 400;
  letter-spacing: 0.16em;
  text-transform: uppercase;
}

main {
  display: grid;
  grid-template: "theater play-text" minmax(0, 1fr) "songbook play-text" auto / minmax(0, 1fr) clamp(20rem, 33%, 32rem);
  gap: 0.6rem 1rem;
}

/* The play's text, and the buttons under it. */

.play-text {
  grid-area: play-text;
  display: grid;
  grid-template-rows: minmax(0, 1fr) auto;
  border: 1px solid var(--edge);
  border-radius: var(--radius);
  background: var(--panel);
}

.play-text article {
  display: flex;
  flex-direction: column;
  gap: 0.7rem;
  padding: 1.1rem 1.25rem;
  overflow-y: auto;
  line-height: 1.35;
  scrollbar-color: var(--edge) transparent;
}

.play-text article > * { animation: appear 0.6s backwards }
.play-text :is(p, h2, h3) { margin: 0 }
.play-text h2 { font-size: 2rem; font-weight: 400; line-height: 1.15 }
.play-text footer { display: grid; gap: 0.5rem; padding: 0.75rem 1.25rem 1rem; border-top: 1px solid var(--edge) }
.play-text footer button { min-height: 2.75rem; font-size: 1.05rem }
footer button:not(.primary, .ghost) { border: 1px solid var(--clay); background: none; color: var(--cream) }

.play-text .eyebrow {
  color: var(--clay);
  font-size: 0.75rem;
  font-weight: 400;
  letter-spacing: 0.14em;
  text-transform: uppercase;
}

.lead { font-size: 1.3rem }
.setting { color: var(--faded); font-style: italic }
.aside { color: var(--faded); font-size: 0.9rem }
.aside b { color: var(--refrain, var(--cream)) }
:is(.speech, .thought) b { color: var(--clay); font-size: 0.75rem; letter-spacing: 0.1em; text-transform: uppercase }
.moved-on { color: var(--clay); font-weight: 700 }
.heard { padding-left: 0.75rem; border-left: 3px solid var(--refrain) }
.thought { font-style: italic }
.thought b { font-style: normal }
.outcome { display: grid; gap: 0.3rem }

.scales { display: grid; gap: 0.3rem; padding: 0.65rem 0.8rem; border-radius: var(--radius); background: var(--glaze) }
.scales .option { display: grid; grid-template-columns: 10.5rem 1fr 1.8rem; align-items: center; gap: 0.5rem; font-size: 0.95rem }
.scales.decided .option:not(.chosen) .deed { color: var(--faded); text-decoration: line-through }
.scales .chosen .deed { font-weight: 700 }
.scales .weight { color: var(--faded); font-size: 0.85rem; text-align: right }
.scales .bar { display: flex; gap: 1px; height: 0.65rem; background: var(--panel) }
.scales .bar i { transform-origin: left; animation: grow 1.6s ease-out }
.scales .bar .resolve { background: #8a7260; animation: none }

.cast { display: grid; grid-template-columns: auto 1fr; align-items: baseline; gap: 0.25rem 1rem; margin: 0.5rem 0 0; padding-top: 1rem; border-top: 1px solid var(--edge) }
.cast dt { color: var(--clay); font-size: 0.75rem; font-weight: 700; letter-spacing: 0.1em; text-transform: uppercase }
.cast dd { margin: 0; color: var(--faded); font-size: 0.95rem }

.chronicle { display: grid; gap: 0.2rem; margin: 0; padding-left: 1.3rem; color: var(--faded); font-size: 0.95rem }
.chronicle .caused { color: var(--cream) }
.chronicle .aside { font-size: 0.85rem }
.encore { display: flex; flex-wrap: wrap; gap: 0.5rem }
.play-text .encore button { flex: auto; font-size: 0.95rem }

/* The songbook. */

.songbook { grid-area: songbook; display: grid; grid-template-columns: repeat(3, 1fr); gap: 0.5rem; outline: none }

.songbook .refrain {
  position: relative;
  container-type: inline-size;
  display: grid;
  align-content: start;
  justify-content: stretch;
  gap: 0.1rem;
  padding: 0.5rem 0.7rem 0.6rem;
  overflow: hidden;
  border: 1px solid var(--edge);
  border-radius: var(--radius);
  color: var(--faded);
  line-height: 1.25;
  text-align: left;
  opacity: 1;
  transition: border-color 0.3s, background-color 0.3s, color 0.3s;
}

.songbook.open .refrain { border-color: var(--refrain); background: color-mix(in srgb, var(--refrain) 9%, var(--glaze)); color: var(--cream) }
.songbook.open:focus .refrain { animation: beckon 0.5s 4 alternate }
.songbook.open .refrain:hover { background: color-mix(in srgb, var(--refrain) 22%, var(--glaze)) }
.refrain .title { display: flex; justify-content: space-between; color: var(--refrain); font-size: 0.75rem; font-weight: 700; letter-spacing: 0.1em; text-transform: uppercase }
.refrain kbd { padding: 0; border: 0; background: none; box-shadow: none; color: inherit; font: inherit; visibility: hidden }
.open .refrain kbd { visibility: visible }
.refrain .words { display: block; font-size: clamp(0.75rem, 6.1cqw, 1.05rem); font-style: italic }
.refrain .standing { display: flex; flex-wrap: wrap; justify-content: space-between; gap: 0 0.5rem; margin-top: 0.2rem; color: var(--faded); font-size: 0.8rem }
.refrain .apt { color: var(--refrain); font-weight: 700 }
.refrain .forecast { display: block; margin-top: 0.2rem; padding-top: 0.2rem; border-top: 1px dashed var(--edge); color: var(--faded); font-size: clamp(0.75rem, 5.4cqw, 0.9rem) }
.refrain .forecast b { color: var(--cream) }
.refrain .meter { position: absolute; bottom: 0; left: 0; height: 4px; background: var(--refrain); transition: width 2s }

/* The dialogs. */

dialog { border: 1px solid var(--edge); background: var(--panel); color: var(--cream) }
dialog h2 { font-size: 1.6rem; font-weight: 400; outline: none }
.help { display: grid; gap: 0.6rem; line-height: 1.35 }
.help p { margin: 0 }
.help b { color: var(--clay) }
dl.shortcuts { display: grid; grid-template-columns: repeat(auto-fit, minmax(9rem, 1fr)); gap: 0 1.5rem; font-size: 0.9rem }
.endings { display: grid; gap: 0.45rem; padding: 0; list-style: none; color: var(--faded) }
.endings li { display: grid; grid-template-columns: 9.5rem 1fr; gap: 0.5rem }
.endings b { font-weight: 400 }
.endings span { font-style: italic }
.endings .seen { color: var(--cream) }
.endings .seen b { color: var(--clay); font-weight: 700 }

@keyframes appear { from { opacity: 0 } }
@keyframes beckon { to { background: color-mix(in srgb, var(--refrain) 30%, var(--glaze)) } }
@keyframes grow { from { transform: scaleX(0) } }

/* In a narrow or short window there's one column, and the page scrolls in place of the text. */
@media (max-width: 56rem), (max-height: 34rem) {
  .playhouse { height: auto; max-height: none; padding: 0 0.5rem 1rem }
  h1 { font-size: 0.8rem; letter-spacing: 0.08em }
  main { display: flex; flex-direction: column }
  .playhouse > header { position: relative; z-index: 3 }
  .play-text article { padding: 1rem }
  .play-text footer { position: sticky; bottom: 0; background: var(--panel) }
  .play-text footer:has(.encore) { position: static }
  #last-line { scroll-margin: min(75dvh, 100dvh - 8rem) 0 8rem }
  .songbook { scroll-margin-top: 40dvh }
  .songbook .refrain { scroll-margin-top: 50dvh }
  .open .refrain kbd { visibility: hidden }
  .songbook { grid-template-columns: repeat(auto-fit, minmax(15rem, 1fr)) }
}

/* On a phone, the title has a row to itself, above the buttons. */
@media (max-width: 34rem) {
  .playhouse > header { flex-wrap: wrap; justify-content: space-between; gap: 0; padding-top: 0.4rem }
  .playhouse > header button:not(.icon) { padding-inline: 0.3rem; font-size: 0.9rem }
  h1 { width: 100%; text-align: center }
}

@media (prefers-reduced-motion: reduce) {
  * { animation: none !important; transition: none !important }
}
