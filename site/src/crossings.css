ol { display: grid; gap: 0.3rem; padding: 0; list-style: none }
li { margin: 0 }

li button {
  display: flex;
  align-items: center;
  gap: 0.25rem;
  width: 100%;

  /* The rows close up as the font grows, so that all seven still fit. */
  padding: clamp(0px, 16px - 0.55rem, 0.45rem) 0.7rem;
  border: 1px solid transparent;
  border-radius: var(--radius);
}

li button:hover { background: #ffffff12 }
li button[aria-current="true"] { border-color: var(--ember) }

.ordinal {
  display: grid;
  place-items: center;
  width: 2.1rem;
  height: 2.4rem;
  background: #5b5d72;
  clip-path: polygon(50% 0, 100% 25%, 100% 75%, 50% 100%, 0 75%, 0 25%);
  font-weight: 700;
}

.name { flex: 1; margin-left: 0.6rem; font: 600 1.1rem/1.2 var(--font-heading) }
small { display: block; color: var(--mist); font: 0.78rem var(--font-sans) }
