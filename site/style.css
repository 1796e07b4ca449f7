@import "stet/look";

@palette { color: #ffb627; gray: cool }

:root {
  --radius: 10px;
  --font-heading: "Iowan Old Style", "Palatino Linotype", Georgia, "Times New Roman", serif;
  --amber: #ffb627;
  --pale-red: #ffa396;
  --night: #101a2e;
}

body { background: var(--night) }

.page {
  display: grid;
  grid-template: auto minmax(0, 1fr) / minmax(0, 1fr);
  height: 100dvh;
  min-height: 36rem;
  padding: 0.9rem 1.5rem 1.1rem;
  gap: 0.75rem;
  background: radial-gradient(ellipse 55% 60% at 33% 42%, #27406a, var(--night));
}

.page > header, .ball-number {
  display: flex;
  align-items: center;
}

.page > header { flex-wrap: wrap; gap: 0.25rem 0.6rem }
.ball-number { font-weight: 600; white-space: nowrap }

h1 {
  flex: 1;
  margin: 0;
  white-space: nowrap;
  font-size: 1.75rem;
  font-weight: 600;
}

h1 em {
  color: var(--amber);
  font-weight: 400;
}

main {
  display: grid;
  grid-template: minmax(0, 1fr) / minmax(0, 1fr) clamp(20rem, 34vw, 38rem);
  gap: 1.25rem;
}

.stage, aside {
  display: grid;
  grid-template: minmax(0, 1fr) auto / minmax(0, 1fr);
  gap: 0.5rem;
}

.desk, aside {
  border: 1px solid #ffffff1c;
  border-radius: 16px;
  background: #ffffff0a;
}

.desk {
  justify-self: center;
  width: min(100%, 52rem);
  padding: 0.9rem 1.1rem;
}

aside { padding: 0.6rem }

.flat-view, .folding-view { position: relative }

.folding-view {
  border-radius: 16px;
  touch-action: none;
  user-select: none;
}

.folding-view canvas { cursor: grab }
.folding-view:active canvas { cursor: grabbing }

.caption {
  position: absolute;
  inset: auto 0.5rem 0.1rem auto;
  margin: 0;
  color: var(--muted-foreground);
  font: italic 1rem var(--font-heading);
  pointer-events: none;
}

/* A canvas is out of the flow, so that the size of its bitmap can't change the layout. */
canvas {
  position: absolute;
  inset: 0;
  width: 100%;
  height: 100%;
  cursor: pointer;
}

/* A face's number. */
.pentagon {
  display: inline-grid;
  flex: none;
  place-items: center;
  width: var(--size);
  height: calc(var(--size) * 0.95);
  padding-top: calc(var(--size) * 0.1);
  clip-path: polygon(50% 0, 100% 38%, 81% 100%, 19% 100%, 0 38%);
  background: var(--fill);
  color: var(--night);
  font: 700 calc(var(--size) * 0.47) / 1 var(--font-sans);
}
