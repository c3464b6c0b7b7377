@import "stet/look";

@palette { color: #ff7a24; gray: cool }

body { background: #0c1a2e }

main {
  display: grid;
  grid-template: minmax(0, 1fr) auto / minmax(0, 1fr);
  height: 100dvh;
}

.stage { position: relative }

canvas {
  position: absolute;
  width: 100%;
  height: 100%;
}
