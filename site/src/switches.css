button { flex: none; height: 2.75rem; color: var(--amber-soft); font-size: 0.9rem }
button[aria-pressed="true"] { color: var(--amber); box-shadow: inset 0 0 0 1px var(--amber-spent) }

@media (width < 44rem) {
  button { padding-inline: 0.5rem; font-size: 0.8rem }
}
