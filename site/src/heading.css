header {
  position: absolute;
  inset: 0 0 auto;
  display: grid;
  grid-template: "name goals tools" / 1fr auto 1fr;
  gap: 0.35rem 1rem;
  align-items: center;
  padding: 0.8rem 1.25rem;
  pointer-events: none;
}

hgroup { grid-area: name; display: block; white-space: nowrap }

h1 {
  margin: 0;
  color: #ffb76b;
  font: 700 0.72rem var(--font-sans);
  letter-spacing: 0.14em;
  text-transform: uppercase;
}

hgroup p { margin: 0; color: #fff6ea; font: 600 1.7rem/1.2 var(--font-heading) }

.goals {
  grid-area: goals;
  display: flex;
  justify-content: center;
  justify-self: center;
  gap: 0.4rem;
  margin: 0;
  padding: 0;
  list-style: none;
}

.goals li {
  gap: 0.35rem;
  margin: 0;
  padding: 0.3rem 0.75rem;
  border-radius: 2rem;
  background: #0c1028c0;
  font-size: 0.88rem;
  white-space: nowrap;
}

.goals span { display: flex }
.goals li:has(.met) { background: #14573cc0 }
.mark { border-radius: 50% }
.mark.met { background: #a5f3c0; color: var(--night) }

.tools { grid-area: tools; display: flex; gap: 0.3rem; justify-self: end }

.tools button {
  width: 2.4rem;
  height: 2.4rem;
  min-height: 0;
  padding: 0;
  border: 1px solid var(--line);
  border-radius: 50%;
  background: #ffffff14;
  pointer-events: auto;
}

.tools button:hover:enabled { background: #ffffff30 }
.tools button[aria-pressed="true"] { color: var(--gold) }

@media (max-width: 67.5em) and (min-height: 501px), (max-width: 47.5em) {
  header { grid-template: "name tools" "goals goals" / 1fr auto }
}

@media (max-width: 640px), (max-height: 500px) {
  header { padding: 0.5rem 0.75rem; column-gap: 0.25rem }
  h1 { font-size: 0.6rem; letter-spacing: 0.06em }
  hgroup p { font-size: 1.05rem }
  .goals { flex-wrap: wrap; gap: 0.2rem }
  .goals li { gap: 0.2rem; padding: 0.2rem 0.35rem; font-size: 0.66rem }
  .tools { gap: 0.15rem }
  .tools button { width: 2rem; height: 2rem }
}

/* This keeps the goals and their marks on one line of a phone. */
@media (max-width: 420px) {
  .goals { margin-inline: -0.65rem; gap: 0.1rem }
  .goals li { gap: 0.1rem; padding-inline: 0.25rem }
}

/* A low window has little sky, so the goals go between the name and the tools, and off the goat. */
@media (min-width: 40em) and (max-width: 47.5em) and (max-height: 500px) {
  header { grid-template: "name goals tools" / auto 1fr auto; padding-block: 0.15rem }
  .goals li { padding-block: 0.05rem }
}
