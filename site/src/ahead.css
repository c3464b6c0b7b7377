/* Its height is fixed, so that the sea doesn't jump when its words change. */
.ahead { display: flex; align-items: center; gap: 0.4rem; height: 2rem }

p { flex: 1; margin: 0; color: #8ff3ff; font-size: 0.95rem; line-height: 1.15; text-align: center }
.warns { color: #ffb3be }

button { flex: none; height: 2rem; min-height: 0; padding: 0 0.6rem }
button[aria-pressed="true"] { color: #8ff3ff }

@media (max-width: 900px) {
  p { font-size: 0.8rem }
}

@media (max-width: 640px) {
  button span { display: none }
}
