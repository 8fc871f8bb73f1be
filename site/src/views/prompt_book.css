/* Foxed paper in a stitched leather cover, with notes in ink and red pencil. */
.prompt-book {
  --paper: #ecdcb8;
  --ink: #2e2016;
  --pencil: #63503c;
  --red: #963017;
  --margin: clamp(1.1rem, 6vw, 3rem);
  display: grid;
  grid-template: minmax(0, 1fr) auto auto / minmax(0, 1fr);
  gap: 0.25rem;
  width: min(46rem, 100vw - 0.5rem);
  max-width: none;
  height: min(56rem, 100dvh - 0.75rem);
  max-height: none;
  padding: 0.6rem;
  overflow: hidden;
  border: 1px solid #1c0f09;
  border-radius: 4px 12px 12px 4px;
  outline: 1px dashed #a8703f;
  outline-offset: -5px;
  background: linear-gradient(90deg, #2b140b, #572a17 4%, #451f10 60%, #33170c);
}

:is(p, h2, h3, ul, dl, dd, footer, .leaves) { margin: 0 }
:is(h2, h3) { color: inherit; font-weight: 400; line-height: 1.15; outline: none }
h2 { font-size: 2.2rem }
h3 { font-size: 1.6rem }
footer { display: flex; flex-flow: row nowrap; align-items: center; justify-content: space-between; padding: 0 0.3rem 0.1rem }

/* This is on the cover, so that it's in sight whichever page is open. */
#play-first { padding: 0 0.3rem; font-size: 0.85rem; font-style: italic; line-height: 1.25; text-align: center }

.leaves { overflow-y: auto; overscroll-behavior: contain; color: var(--ink); line-height: 1.35; scrollbar-color: #a8703f transparent }

.flyleaf, .leaf {
  --stain: linear-gradient(transparent, transparent);
  position: relative;
  padding: 1rem 1rem 1.2rem calc(var(--margin) + 0.7rem);
  border-radius: 1px 6px 9px 1px;
  background:
    var(--stain),
    linear-gradient(90deg, transparent var(--margin), rgb(150 48 23 / 0.4) 0 calc(var(--margin) + 1px), transparent 0),
    radial-gradient(circle at 100% 100%, rgb(110 70 25 / 0.3), transparent 6rem),
    var(--paper);
  box-shadow: inset 0.9rem 0 1rem -0.7rem rgb(60 30 10 / 0.6), inset 0 0 2.2rem rgb(150 100 40 / 0.3);
}

.leaf { display: grid; gap: 0.35rem; margin-top: 0.3rem }
.unseen { --paper: #dcc9a1; padding-block: 0.8rem }

/* Someone has stood a cup on some pages, and turned down the corners of others. */
.flyleaf, .leaf:nth-of-type(4n + 3) {
  --stain: radial-gradient(circle at 88% 2.6rem, rgb(130 80 30 / 0.05) 2.9rem, rgb(130 80 30 / 0.22) 3.1rem 3.25rem, transparent 3.4rem);
}

.leaf:nth-of-type(3n + 1)::after {
  content: "";
  position: absolute;
  inset: auto 0 0 auto;
  width: 1.2rem;
  height: 1.2rem;
  background: linear-gradient(135deg, #c7ad7c 50%, #36180c 0);
  box-shadow: -1px -1px 2px rgb(60 30 10 / 0.35);
}

/* The margin is as tall as the window, so scrolling to the ribbon brings its page to the top. */
#ribbon {
  position: absolute;
  inset: 0 0.8rem auto auto;
  padding: 0.35rem 0.6rem 0.8rem;
  clip-path: polygon(0 0, 100% 0, 100% 100%, 50% 78%, 0 100%);
  background: var(--red);
  color: var(--cream);
  font-size: 0.8rem;
  scroll-margin-bottom: 100dvh;
}

.rubric, dt { font-size: 0.72rem; font-weight: 700; letter-spacing: 0.1em; text-transform: uppercase }
.rubric, em { color: var(--red) }
.count, .follows, .line, .gap { color: var(--pencil); font-style: italic }
.line { display: block }

.ways { display: grid; grid-template-columns: 1fr 1fr; margin-block: 0.3rem; padding: 0.4rem 0; border-block: 3px double var(--pencil); list-style: none; text-align: center }
.ways li { margin: 0; padding: 0 0.4rem }
.ways li + li { border-left: 1px solid var(--pencil) }
.ways span { display: block; color: var(--red); font-size: 0.9rem; font-style: italic }

dl { display: block }
.entry { display: grid; grid-template-columns: 9.4rem 1fr; align-items: start; gap: 0.3rem 0.8rem; padding-top: 0.55rem }
dd { grid-column: -2; color: inherit; font-size: 0.95rem }
.gap { border-bottom: 1px dashed var(--pencil); font-size: 0.85rem }

/* Where the words fit beside their button, the row is already tall enough, so nothing moves. */
.reprise { display: flex; flex-wrap: wrap; align-items: center; gap: 0 0.7rem; scroll-margin-block: 0.4rem }
.reprise button { min-width: 5.9rem; margin-block: 0.38rem; border: 1px solid var(--red); background: none; box-shadow: none; color: var(--red); outline-color: var(--ink) }
.reprise button:enabled:hover { background: rgb(150 48 23 / 0.1) }
#being-sung button { background: var(--red); color: var(--cream) }
.reprise button:disabled { border: 1px dashed var(--pencil); color: var(--pencil); opacity: 1 }
.verse { color: var(--red); font-size: 0.9rem; font-style: italic; line-height: 1.25 }
.unknown { color: var(--pencil); font-size: 0.9rem; line-height: 1.25 }
.verse span { display: block }

/* The refrains' colors are too pale for paper, so each is on a slip of black tape. */
dt { padding: 0.15rem 0.45rem; border-left: 0.4rem solid var(--refrain); background: var(--panel); box-shadow: 0 0 0 1px var(--panel); color: var(--refrain); white-space: nowrap; rotate: -0.8deg }
.entry:nth-child(even) dt { rotate: 0.6deg }

@media (max-width: 32rem) {
  .entry { grid-template-columns: 1fr }
  dt { justify-self: start }
}
