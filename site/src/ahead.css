/* Its height is fixed, so that the sea doesn't jump when its words change. */
.ahead { display: flex; align-items: center; justify-content: end; gap: 0.4rem; height: 2rem }

button { flex: none; height: 2rem; min-height: 0; padding: 0 0.6rem }

@media (max-width: 640px) {
  button span { display: none }
}
