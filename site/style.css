@import "stet/look";

@palette { color: #f0b04a; gray: warm }

:root {
  --font-heading: "Iowan Old Style", "Palatino Linotype", Palatino, Georgia, "Liberation Serif", serif;
  --radius: 8px;
  --night: #1c1826;
  --linen: #f4ead6;
  --faded: #c2b7b4;
  --lamp: #f6be5f;
  --edge: #ffffff26;
  background: var(--night);
}

/* The controls take the room's colors, where the palette's would be brown. */
.room {
  --background: var(--night);
  --card: #2f273b;
  --popover: #2f273b;
  --secondary: #ffffff1c;
  --muted: #ffffff14;
  --accent: #ffffff26;
  --border: var(--edge);
}

/* The room */

.room {
  display: grid;
  grid-template: auto 1fr / minmax(0, 1fr);
  min-height: 100dvh;
  color: var(--linen);
  background: radial-gradient(ellipse 75% 65% at 50% 42%, #3d3149, var(--night));
}

.room > header {
  display: grid;
  grid-template-columns: 1fr auto 1fr;
  align-items: center;
  gap: 1rem;
  padding: 0.6rem 1.5rem;
}

.room > header .actions { justify-content: end; flex-wrap: nowrap; gap: 0.1rem; white-space: nowrap }

.steps { display: flex; gap: 1.3rem; margin: 0; padding: 0; list-style: none; counter-reset: step; color: #a297aa }
.steps li { margin: 0; counter-increment: step; white-space: nowrap }
.steps li::before { content: counter(step); margin-right: 0.4rem; font: italic 1.1rem var(--font-heading) }
.steps [aria-current="step"] { color: var(--lamp) }

h1 {
  margin: 0;
  font-size: 1.45rem;
  font-style: italic;
  font-weight: 500;
  white-space: nowrap;
}

main {
  display: grid;
  grid-template: minmax(16rem, 1fr) auto / minmax(0, 1fr);
  outline: none;
}

.wall { position: relative }
.wall button { background: #3b3148 }

#sheet {
  position: absolute;
  inset: 0;
  overflow: clip;
  touch-action: none;
  user-select: none;
}

#picture {
  position: absolute;
  inset: 0;
  width: 100%;
  height: 100%;
}

/* The bench has the words and the controls for each stage. */

.bench {
  display: grid;
  grid-template-columns: minmax(0, 1fr) auto;
  align-items: center;
  gap: 0.75rem 1.5rem;
  width: min(100%, 72rem);
  margin-inline: auto;
  padding: 0.25rem 1.5rem 1.1rem;
}

.bench h2 { font: 500 1.4rem/1.25 var(--font-heading) }
.bench h2 small { margin-left: 0.5rem; font: 600 0.85rem var(--font-sans); color: var(--lamp); white-space: nowrap }
.bench h2, .bench p { margin: 0 }
.bench p { color: var(--faded) }

.actions {
  display: flex;
  flex-wrap: wrap;
  align-items: center;
  gap: 0.5rem;
}

/* Watching the film */

.stage-watching #sheet { touch-action: auto }

.stage-watching .bench {
  grid-template-columns: minmax(0, 1fr);
  align-content: center;
  gap: 1.4rem;
  padding: 1rem 1.5rem 2rem;
}

.stage-watching .bench h2 {
  font-size: clamp(1.9rem, 4vw, 3.2rem);
  font-weight: 500;
  line-height: 1.05;
}

.stage-watching .bench > p { font-size: 1.05rem }
.stage-watching .bench .actions button { min-height: 2.75rem; padding-inline: 1.1rem; font-size: 1rem }

.lengths { display: grid; justify-items: start; gap: 0.5rem; padding-top: 1.4rem; border-top: 1px solid var(--edge) }

@media (min-width: 52rem) {
  .stage-watching main { grid-template: 1fr / minmax(24rem, 2fr) 3.4fr }
  .stage-watching .bench { grid-area: 1 / 1; justify-self: end; max-width: 32rem; padding-left: 3rem }
  .stage-watching .wall { mask-image: linear-gradient(to right, transparent, black 1.4rem) }
}

/* Lining up */

.turn { display: flex; align-items: center; gap: 0.75rem }
.turn input { width: 13rem }

.strip {
  --sprockets: repeating-linear-gradient(to right, transparent 0 9px, #8f8399 9px 17px, transparent 17px 20px);
  grid-column: 1 / -1;
  justify-self: center;
  max-width: 100%;
  display: flex;
  gap: 8px;
  padding: 15px 10px;
  border-radius: 4px;
  background: var(--sprockets) 0 5px / 100% 5px no-repeat, var(--sprockets) 0 calc(100% - 5px) / 100% 5px no-repeat, #0c0a10;
}

.strip button {
  position: relative;
  flex: 0 1 7.4rem;
  width: 7.4rem;
  min-width: 0;
  padding: 0;
  border-radius: 5px;
  cursor: grab;
  touch-action: none;
}

.strip canvas { display: block; width: 100%; height: auto; border-radius: 5px }
.strip button:hover:enabled { filter: brightness(1.1) }
.strip [aria-pressed="true"] { box-shadow: 0 0 0 3px var(--lamp) }
.strip button:disabled { opacity: 1; cursor: default }
.strip button:disabled canvas { opacity: 0.28 }
.strip svg { position: absolute; inset: 0; width: 1.5rem; height: 1.5rem; margin: auto; color: var(--linen) }

/* Cutting */

.tags, .tails { position: absolute; inset: 0; width: 100%; height: 100%; pointer-events: none }
.tails polygon { fill: var(--tone); stroke: #2a2033; stroke-linejoin: round }

.tag {
  position: absolute;
  display: grid;
  place-items: center;
  border: 1px solid;
  border-radius: 9px;
  color: #2a2033;
  background: var(--tone);
  white-space: nowrap;
}

.knot {
  position: absolute;
  width: 13px;
  height: 13px;
  border: 2px solid #2a2033;
  border-radius: 50%;
  background: #fffaf0;
  translate: -50% -50%;
  transition: scale 0.1s;
}

.knot:hover, .knot.held, .knot:focus-visible { background: #ffc95e; scale: 1.35 }
.knot:focus-visible { outline: 2px solid white; outline-offset: 0 }

.roll {
  grid-column: 1 / -1;
  display: flex;
  flex-wrap: wrap;
  justify-content: center;
  gap: 0.4rem;
  margin: 0;
  padding: 0;
  list-style: none;
}

.roll li { flex: 0 0 6.5rem; margin: 0 }

.roll button {
  display: grid;
  justify-items: center;
  gap: 0.1rem;
  width: 100%;
  padding: 0.55rem 0 0.5rem;
  border-radius: 10px;
  background: #ffffff0f;
  white-space: nowrap;
}

.roll canvas {
  width: 3.3rem;
  height: 3.3rem;
  margin-bottom: 0.25rem;
  border-radius: 50%;
  background: #a9cbb0;
  box-shadow: 0 0 0 3px var(--tone);
}

.roll small { font-size: 0.78rem; color: var(--tone) }
.is-once { --tone: #6fdc96 }
.is-repeated { --tone: #ffc95e }
.is-cut { --tone: #ff8f85 }
.is-missing { --tone: #b9b0c4 }
.is-missing canvas { filter: grayscale(1); opacity: 0.45 }
.roll button:hover, .roll [aria-pressed="true"] { background: #ffffff26 }
.roll [aria-pressed="true"] { box-shadow: inset 0 0 0 2px var(--linen) }

/* The finished picture */

.stage-finished .bench {
  grid-template-columns: minmax(0, 1fr);
  justify-items: center;
  align-content: center;
  gap: 1.1rem;
  min-height: 12.4rem;
  text-align: center;
  animation: appear 1.2s;
}

.stage-finished .bench h2 { font-size: 2.2rem }
.stage-finished .bench .count { margin-top: 0.2rem; font-weight: 600; color: var(--lamp) }
.stage-finished .actions { justify-content: center }

@keyframes appear { from { opacity: 0 } }

/* The help */

.help { width: min(38rem, 100% - 1.5rem) }
.help h2 { font: 500 1.6rem var(--font-heading); outline: none }
.help .shortcuts { display: block; columns: 15rem; column-gap: 2rem }
.help .shortcuts > * { break-inside: avoid }
.help h3 { margin: 0.9rem 0 0; color: var(--lamp) }
.help p { margin: 0.3rem 0 }

/* The album has a leather cover, and paper leaves. */

.album {
  --ink: #43342a;
  --pencil: #6b5745;
  --rule: #43342a2e;
  --accent: #43342a1a;
  --secondary: #43342a14;
  --border: #43342a55;
  display: grid;
  grid-template: auto minmax(0, 1fr) / minmax(0, 1fr);
  gap: 0;
  width: min(60rem, 100% - 1.5rem);
  max-width: none;
  height: calc(100dvh - 1.5rem);
  max-height: none;
  margin: auto;
  padding: 0;
  border: solid #5d2a26;
  border-width: 9px 9px 9px 26px;
  border-radius: 6px 14px 14px 6px;
  outline: 1px dashed #d9b27c99;
  outline-offset: -5px;
  color: var(--ink);
  background: linear-gradient(to right, #43342a4d, transparent 1.6rem), radial-gradient(#f6edd8 55%, #e8d9b8);
}

.album > * { margin: 0 }
.album > header { display: flex; align-items: center; gap: 0.5rem 1rem; padding: 0.8rem 0.8rem 0.7rem 2.2rem; border-bottom: 3px double var(--rule) }
.album h2 { flex: 1; margin: 0; padding: 0; font: italic 500 1.9rem/1.1 var(--font-heading); outline: none }
.album form { display: grid; grid-template-columns: 6.5rem 6rem auto; gap: 0.2rem 0.4rem; margin: 0 }
.album form > * { margin: 0 }
.album form :is(select, input) { width: 100%; min-width: 0; color: var(--ink); background-color: #fffaf0 }
.album form p { grid-column: 1 / -1; font-size: 0.9rem; color: #8f1d14 }

#leaves { padding: 0 1.4rem 0 2.2rem; overflow-y: auto; overscroll-behavior: contain }
#leaves ol { margin: 0; padding: 0; list-style: none }
.nothing { margin: 3rem 0; font: italic 1.4rem var(--font-heading); text-align: center; color: var(--pencil) }

.entry { display: grid; grid-template-columns: 11rem minmax(0, 1fr); gap: 0.6rem 1rem; margin: 0; padding: 1.3rem 0 }
.entry + .entry { border-top: 1px solid var(--rule) }
.entry :is(h3, p) { margin: 0 }
.entry h3 button { font: italic 500 1.4rem/1.6 var(--font-heading); color: var(--ink); text-decoration: underline var(--border) }
.entry p { font: italic 1.05rem var(--font-heading); color: var(--pencil) }

.mounts { display: grid; grid-template-columns: repeat(auto-fill, minmax(min(15rem, 100%), 1fr)); align-items: start; gap: 1.1rem 1.4rem }

/* A photo corner holds each corner of a mount. */
.mount { position: relative; display: block; width: 100%; padding: 6px; border-radius: 0 }
.mount > span { display: block }
.mount canvas { display: block; width: 100%; height: 100% }
.mount:nth-child(odd) { rotate: -0.7deg }
.mount:nth-child(even) { rotate: 0.6deg }
button.mount { background: #fffdf7; box-shadow: 0 2px 5px #2a1a2066; cursor: zoom-in }
button.mount:hover { box-shadow: 0 4px 12px #2a1a2080 }
button.mount:focus-visible { outline: 3px solid #5d2a26; outline-offset: 6px }
.mount.is-empty { background: #43342a0f }
.mount.is-unread { visibility: hidden }

.mount::after {
  --corner: #3a2a24 14px, transparent 15px;
  content: "";
  position: absolute;
  inset: -3px;
  background: linear-gradient(135deg, var(--corner)), linear-gradient(225deg, var(--corner)), linear-gradient(45deg, var(--corner)), linear-gradient(315deg, var(--corner));
}

/* A picture that's shown large takes the whole window, so that a phone has room to zoom in on it. */

.enlargement {
  display: grid;
  grid-template: auto minmax(0, 1fr) auto / minmax(0, 1fr);
  gap: 0.4rem;
  width: 100%;
  max-width: none;
  height: 100dvh;
  max-height: none;
  margin: 0;
  padding: 0.4rem 0.8rem 0.6rem;
  border: 0;
  border-radius: 0;
  background: var(--night);
}

.enlargement > *, .enlargement p { margin: 0 }
.enlargement header { display: flex; align-items: center; gap: 0.5rem; min-height: 2.3rem }
.enlargement h2 { flex: 1; margin: 0; padding: 0; font: italic 500 1.25rem var(--font-heading); outline: none }
.enlargement :has(> [aria-label="Zoom in"]) { position: fixed; inset: 0.4rem 3.6rem auto auto }
.enlargement .caption { display: flex; flex-wrap: wrap; align-items: center; gap: 0.5rem 1rem }
.enlargement p { flex: 1 1 16rem; font: italic 1.05rem/1.25 var(--font-heading) }

@media (max-width: 40rem), (max-height: 34rem) {
  .album { width: 100%; height: 100dvh; border-width: 5px 5px 5px 11px; border-radius: 0; outline: none }
  .album > header { padding: 0.35rem 0.4rem 0.35rem 1.2rem }
  .album h2 { font-size: 1.4rem }
  #leaves { padding: 0 1rem 0 1.2rem }
  .mounts { grid-template-columns: repeat(auto-fill, minmax(12rem, 1fr)) }
}

@media (max-width: 40rem) {
  .entry { grid-template-columns: minmax(0, 1fr); padding-top: 0.8rem }
  .entry hgroup { display: grid; grid-template-columns: 1fr auto; gap: 0 }
  .entry h3 { grid-column: 1 / -1 }
  .mounts { grid-template-columns: 1fr 1fr; gap: 0.9rem }
  .mount { padding: 3px }
  .mount::after { --corner: #3a2a24 9px, transparent 10px }
}

@media (max-width: 33rem) {
  .album > header { flex-wrap: wrap; gap: 0.2rem }
  .album form { order: 1; flex-basis: 100%; grid-template-columns: 1fr 1fr auto; padding-right: 0.6rem }
}

/* Smaller screens. The advice keeps its height, so that the sheet doesn't shift during a drag. */

.bench:where(:has(.to-print)) p[role="status"] { min-height: 2lh }

@media (max-width: 72rem) {
  .bench p[role="status"] { min-height: 2lh }
}

@media (max-width: 64rem) {
  .bench:where(:has(.to-print)) { grid-template-columns: minmax(0, 1fr) }
}

@media (max-width: 60rem) {
  .room > header { grid-template-columns: 1fr auto }
  .steps { display: none }
}

@media (max-width: 48rem) {
  .bench p[role="status"] { min-height: 3lh }
}

@media (max-width: 40rem) {
  .room > header { gap: 0; padding: 0.4rem 0.3rem 0.2rem 0.9rem }
  .room > header button { padding-inline: 0.5rem }
  h1 { font-size: 1.15rem; line-height: 1; white-space: normal }

  .bench { grid-template-columns: minmax(0, 1fr); gap: 0.5rem; padding: 0.5rem 0.9rem 0.8rem }
  .bench h2 { font-size: 1.2rem }
  .bench p[role="status"] { font-size: 0.875rem; line-height: 1.35 }
  .bench .actions { order: 1; justify-content: center }
  .stage-watching .bench { gap: 1rem }
  .stage-watching .bench .actions { order: 0; justify-content: start }
  .turn { flex: 1 }
  .turn input { width: 100% }

  .roll { gap: 0.25rem }
  .roll li { flex: 0 0 calc(20% - 0.2rem); min-width: 0 }
  .roll:has(li:nth-child(6):last-child) li { flex-basis: calc(100% / 6 - 0.25rem) }
  .roll:has(li:nth-child(8):last-child) li { flex-basis: calc(25% - 0.2rem) }
  .roll button { padding: 0.4rem 0 0.2rem; white-space: normal; text-align: center }
  .roll canvas { width: 2.1rem; height: 2.1rem; margin-bottom: 0.1rem }
  .roll b { font-size: 0.72rem; white-space: nowrap }
  .roll small { min-height: 2lh; font-size: 0.68rem; line-height: 1.05 }
}

/* A low window, such as a phone's on its side, has the roll call beside the seams. */

@media (orientation: landscape) and (max-height: 34rem),
  (orientation: landscape) and (max-height: 42rem) and (max-width: 73rem) {
  .room.stage-cutting { grid-template-rows: auto minmax(0, 1fr); height: 100dvh }
  .stage-cutting > header { grid-template-columns: 1fr auto; padding-block: 0.15rem }
  .stage-cutting main { grid-template: minmax(0, 1fr) / minmax(0, 1fr) 17.5rem }

  /* The zoom buttons go up beside the title, since the lowest knots would be under them. */
  .stage-cutting .steps { display: none }
  .stage-cutting .wall > :not(#sheet) { position: fixed; inset: 0.15rem auto auto min(17rem, 44%) }

  .stage-cutting .bench {
    grid-template-columns: minmax(0, 1fr);
    align-content: start;
    gap: 0.35rem;
    padding: 0 0.5rem 0.4rem;
    overflow-y: auto;
  }

  .stage-cutting hgroup { display: contents }
  .stage-cutting .bench h2 { font-size: 1.1rem }
  .stage-cutting .bench .actions { order: 1; justify-content: start; gap: 0 }
  .stage-cutting .bench p[role="status"] { order: 2; font-size: 0.8rem; line-height: 1.3 }

  .stage-cutting .roll { display: grid; grid-template-columns: 1fr 1fr; gap: 2px }

  .stage-cutting .roll button {
    grid-template-columns: auto 1fr;
    place-items: center start;
    gap: 0 0.4rem;
    padding: 2px 0 2px 0.35rem;
    white-space: nowrap;
  }

  .stage-cutting .roll canvas { grid-row: span 2; width: 1.3rem; height: 1.3rem; margin: 0 }
  .stage-cutting .roll :is(b, small) { min-height: 0; font-size: 0.75rem; line-height: 1.1 }
}

/* A print that fills a low window has its caption in the corner where the zoom buttons would be. */

@media (orientation: landscape) and (max-width: 76rem) and (max-height: 50rem) {
  .stage-finished .wall > :not(#sheet) { inset: 0 0.5rem auto auto }
}

@media (orientation: landscape) and (max-height: 34rem) {
  .stage-finished .bench { gap: 0.4rem; min-height: 0; padding-block: 0 0.4rem }
  .stage-finished .bench hgroup { display: flex; flex-wrap: wrap; justify-content: center; align-items: baseline; gap: 0 0.8rem }
  .stage-finished .bench h2 { font-size: 1.3rem }
}

/* The zoom buttons need the room that the words on the header's buttons would take. */

@media (orientation: landscape) and (max-width: 52rem) {
  .stage-cutting > header .wide-only { display: none }
}
