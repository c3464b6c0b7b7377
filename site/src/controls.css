.controls {
  display: grid;
  grid-template-columns: minmax(9.5rem, 1fr) auto minmax(18rem, 2fr) auto;
  gap: 0.4rem 1.5rem;
  align-items: center;
  width: 100%;
  max-width: 80rem;
  margin-inline: auto;
}

.caption {
  display: flex;
  justify-content: space-between;
  gap: 0.4rem;
  margin: 0;
  color: var(--mist);
  font-size: 0.8rem;
  font-weight: 400;
  white-space: nowrap;
}

.caption b { color: white; font-variant-numeric: tabular-nums }

.tank {
  height: 0.8rem;
  margin-top: 0.35rem;
  overflow: hidden;
  border-radius: 1rem;
  background: var(--line);
}

.tank div {
  height: 100%;
  border-radius: inherit;
  background: linear-gradient(90deg, #d6341a, var(--ember), var(--gold));
  transition: width 0.3s;
}

.sizes, .actions { display: flex; gap: 0.4rem }

.sizes button {
  display: flex;
  flex: 1 1 auto;
  align-items: center;
  justify-content: center;
  gap: 0.5rem;
  padding: 0.35rem 0.7rem;
  border: 1px solid var(--line);
  border-radius: var(--radius);
  line-height: 1.2;
  white-space: nowrap;
}

.sizes button[aria-pressed="true"] { border-color: var(--ember); background: #ff8a1e26 }
.sizes small { display: block; color: var(--mist); font-size: 0.72rem }

.blob {
  flex: none;
  aspect-ratio: 1;
  border-radius: 50%;
  background: radial-gradient(circle at 60% 35%, var(--gold) 15%, var(--ember) 55%, #d6341a);
}

.blob-small { width: 0.75rem }
.blob-medium { width: 1.15rem }
.blob-large { width: 1.6rem }

.sliders { display: grid; grid-template-columns: 1fr 1fr; gap: 1.25rem }
.sliders label { gap: 0 }
.sliders input { width: 100%; min-width: 0 }

.actions button { flex: 1 1 auto; min-height: 2.7rem; white-space: nowrap }

@media (max-width: 73.75em) {
  .controls { grid-template-columns: minmax(0, 1fr) auto auto }
  .sliders { grid-column: 1 / -1; order: 1 }
}

@media (max-width: 48.75em) {
  .controls { grid-template-columns: minmax(0, 1fr) auto; column-gap: 0.75rem }
  .sizes { grid-column: 1 / -1; order: -2 }
  .sliders { order: -1 }
  .sizes button, .actions button { padding-inline: 0.5rem }
}

/* A low window needs its room for the sea, where a finger or the keys can aim. */
@media (max-height: 500px) {
  .sliders { display: none }
  .sizes button, .actions button { min-height: 2rem; padding-block: 0 }
  .tank { height: 0.6rem; margin-top: 0.1rem }
}

@media (max-height: 500px) and (min-width: 30em) and (max-width: 48.75em) {
  .sizes small { display: inline; margin-left: 0.35rem }
}

/* On a tall canvas the volcano faces the player, so its right is on the left. */
.sliders .flipped { direction: rtl }
