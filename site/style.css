@import "stet/look";

@palette { color: #ffb627; gray: cool }

:root {
  --radius: 10px;
  --font-heading: "Iowan Old Style", "Palatino Linotype", Georgia, "Times New Roman", serif;
  --amber: #ffb627;
  --pale-red: #ffa396;
  --night: #101a2e;
}

html, body { background: var(--night) }

/* The page is always dark, and its panels are blue where the palette's would be gray. */
.dark {
  --background: var(--night);
  --card: #1a2742;
  --popover: #1a2742;
  --secondary: #283859;
  --muted: #283859;
  --accent: #283859;
  --muted-foreground: #aab6cc;
}

.page {
  display: grid;
  grid-template: auto minmax(0, 1fr) / minmax(0, 1fr);
  height: 100dvh;
  min-height: 36rem;
  padding: 0.9rem 1.5rem 1.1rem;
  gap: 0.75rem;
  background: radial-gradient(ellipse 55% 60% at 33% 42%, #27406a, var(--night));
}

.page > header, .ball-picker, .ball-number, .progress-buttons {
  display: flex;
  align-items: center;
}

.page > header { flex-wrap: wrap; gap: 0.25rem 0.6rem }
.ball-number { font-weight: 600; white-space: nowrap }
.ball-picker { gap: 0.6rem }

hgroup { flex: 1 }
hgroup p { margin: 0; color: var(--muted-foreground) }

h1 {
  margin: 0;
  white-space: nowrap;
  font-size: 1.75rem;
  font-weight: 600;
}

h1 em {
  color: var(--amber);
  font-weight: 400;
}

main {
  display: grid;
  grid-template: minmax(0, 1fr) / minmax(0, 1fr) clamp(20rem, 34vw, 38rem);
  gap: 1.25rem;
}

.stage, aside {
  display: grid;
  grid-template: minmax(0, 1fr) auto / minmax(0, 1fr);
  gap: 0.5rem;
}

.desk, aside {
  border: 1px solid #ffffff1c;
  border-radius: 16px;
  background: #ffffff0a;
}

.desk {
  justify-self: center;
  width: min(100%, 52rem);
  padding: 0.9rem 1.1rem;
}

aside { padding: 0.6rem }

.flat-view, .folding-view { position: relative }

.folding-view {
  border-radius: 16px;
  touch-action: none;
  user-select: none;
}

.folding-view canvas { cursor: grab }
.folding-view:active canvas { cursor: grabbing }

.caption {
  position: absolute;
  inset: auto 0.5rem 0.1rem auto;
  margin: 0;
  color: var(--muted-foreground);
  font: italic 1rem var(--font-heading);
  pointer-events: none;
}

/* The flat net leaves its top right corner free, however small it's drawn. */
.flat-view .caption { inset-block: 0 auto; line-height: 1 }

/* A canvas is out of the flow, so that the size of its bitmap can't change the layout. */
canvas {
  position: absolute;
  inset: 0;
  width: 100%;
  height: 100%;
  cursor: pointer;
}

/* A message may hold a link that's far wider than it is. */
.toasts { overflow-wrap: anywhere }

/* A face's number. */
.pentagon {
  display: inline-grid;
  flex: none;
  place-items: center;
  width: var(--size);
  height: calc(var(--size) * 0.95);
  padding-top: calc(var(--size) * 0.1);
  clip-path: polygon(50% 0, 100% 38%, 81% 100%, 19% 100%, 0 38%);
  background: var(--fill);
  color: var(--night);
  font: 700 calc(var(--size) * 0.47) / 1 var(--font-sans);
}

/* On a narrow screen the page scrolls, with the flat view and the clues below the field. */
@media (max-width: 52rem) {
  .page {
    height: auto;
    padding: 0.6rem 0.6rem 1rem;
    background: radial-gradient(ellipse 90% 20rem at 50% 18rem, #27406a, var(--night));
  }

  h1 { font-size: clamp(1.2rem, 6vw, 1.75rem) }
  hgroup p { font-size: 0.8rem }
  .ball-picker { order: 1; flex-wrap: wrap; justify-content: space-between; gap: 0; width: 100% }
  main { grid-template: auto auto / minmax(0, 1fr); gap: 0.6rem }
  .folding-view { height: min(88vw, 48svh) }
  .flat-view { height: min(80vw, 28rem) }
  .desk { padding: 0.7rem }
  .caption { font-size: 0.85rem }

  /* The field is at the bottom of a phone's first screen, so messages go at the top. */
  .toasts { --toasts-inset: 0.6rem 1rem auto auto }
}
