/* This is pressed in gloves, so it's much larger than its pencil, and overhangs its row. */
button { flex: none; width: 2.75rem; height: 2.75rem; margin-block: -0.5rem; color: var(--soft-ink) }

@media print {
  button { display: none }
}
