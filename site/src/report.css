/* This leaves room for the longest report, so that the sea doesn't jump when it changes. */
.report {
  display: flex;
  align-items: center;
  justify-content: center;
  gap: 0.75rem;
  min-height: 2.4rem;
  color: #dbe5f3;
}

p { margin: 0; font-size: 0.95rem; line-height: 1.2; text-align: center }
button { flex: none }
.won p { color: var(--gold); font-weight: 600 }
.failed p { color: #ffb3be }

@media (max-width: 600px) {
  .report { min-height: 3.1rem }
}

@media (max-width: 900px) {
  p { font-size: 0.85rem }
}
