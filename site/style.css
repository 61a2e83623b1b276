@import "stet/look";

@palette { color: #f0b04a; gray: warm }

:root {
  --font-heading: "Iowan Old Style", "Palatino Linotype", Palatino, Georgia, "Liberation Serif", serif;
  --radius: 8px;
  --night: #1c1826;
  --linen: #f4ead6;
  --faded: #c2b7b4;
  --lamp: #f6be5f;
  --edge: #ffffff26;
  background: var(--night);
}

/* The room */

.room {
  display: grid;
  grid-template: auto 1fr / minmax(0, 1fr);
  min-height: 100dvh;
  color: var(--linen);
  background: radial-gradient(ellipse 75% 65% at 50% 42%, #3d3149, var(--night));
}

.room > header {
  display: flex;
  align-items: center;
  gap: 0.5rem 2rem;
  padding: 0.7rem 1.5rem;
}

h1 {
  margin: 0;
  font-size: 1.45rem;
  font-style: italic;
  font-weight: 500;
  white-space: nowrap;
}

main {
  display: grid;
  grid-template: minmax(16rem, 1fr) auto / minmax(0, 1fr);
}

#sheet {
  position: relative;
  overflow: clip;
  user-select: none;
}

#picture {
  position: absolute;
  inset: 0;
  width: 100%;
  height: 100%;
}

.bench h2, .bench p { margin: 0 }
.bench p { color: var(--faded) }

.actions {
  display: flex;
  flex-wrap: wrap;
  align-items: center;
  gap: 0.5rem;
}

/* Watching the film */

.watching .bench {
  display: grid;
  align-content: center;
  gap: 1.4rem;
  padding: 1rem 1.5rem 2rem;
}

.watching h2 {
  font-size: clamp(1.9rem, 4vw, 3.2rem);
  font-weight: 500;
  line-height: 1.05;
}

.watching .bench > p { font-size: 1.05rem }

@media (min-width: 52rem) {
  .watching main { grid-template: 1fr / minmax(24rem, 2fr) 3.4fr }
  .watching .bench { grid-area: 1 / 1; justify-self: end; max-width: 32rem; padding-left: 3rem }
  .watching #sheet { mask-image: linear-gradient(to right, transparent, black 1.4rem) }
}
