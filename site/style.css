@import "stet/look";

@palette { color: #ff7a24; gray: cool }

:root {
  --radius: 10px;
  --font-heading: "Iowan Old Style", "Palatino Linotype", Georgia, serif;
  --night: #0c1a2e;
  --panel: #12233c;
  --line: #ffffff1f;
  --ember: #ff8a1e;
  --gold: #ffd75e;
  --mist: #aab9cf;
}

body { background: var(--night) }

main {
  display: grid;
  grid-template: minmax(0, 1fr) auto / minmax(0, 1fr);
  height: 100dvh;
}

.stage { position: relative }

canvas {
  position: absolute;
  width: 100%;
  height: 100%;
  touch-action: none;
  user-select: none;
}

canvas.aiming { cursor: crosshair }

.star { display: flex; align-items: center; color: #d5dcf0 }
.star.lit { color: var(--gold) }
.star.lit svg { fill: currentColor; animation: pop 0.7s ease-out }

@keyframes pop {
  from { transform: scale(3) rotate(-70deg) }
}

dialog { border: 1px solid var(--line); background: var(--panel) }
dialog h2 { font: 600 1.5rem var(--font-heading); outline: none }
dialog.help { width: min(40rem, 100vw - 1.5rem); max-width: none }
dialog.help p { color: inherit }
dialog.help dl { columns: 10rem; column-gap: 2rem }
dialog.help dl > * { break-inside: avoid }
dialog.help b { color: #ffb76b }

/* The help's button stays in view, and its shadow hides the words that scroll past. */
dialog.help footer {
  position: sticky;
  bottom: 0;
  background: var(--panel);
  box-shadow: 0 1rem 0 1.5rem var(--panel);
}

/* A phone has no keys, but a narrow window may just be zoomed in. */
@media (max-width: 640px) and (pointer: coarse) {
  dialog.help dl { display: none }
}

.dock {
  display: grid;
  gap: 0.5rem;
  padding: 0.6rem 1.25rem 0.9rem;
  background: var(--night);
  border-top: 1px solid var(--line);
}

.lines {
  display: grid;
  grid-template-columns: minmax(0, 1fr);
  align-items: center;
  column-gap: 1.5rem;
  width: 100%;
  max-width: 80rem;
  margin-inline: auto;
}

/* Widths that rearrange the page are in em, here and in src/, so that they follow the font. */
@media (width > 67.5em) {
  .lines { grid-template-columns: repeat(2, minmax(0, 1fr)) }
}

@media (max-width: 640px), (max-height: 500px) {
  .dock { padding: 0.4rem 0.75rem 0.6rem; gap: 0.3rem }
}

/* This leaves room for the lava's figure. controls.css can't reach inside an icon. */
@media (max-width: 374px) {
  .actions svg { display: none }
}
