button { flex: none; height: 2.75rem; color: var(--amber-soft); font-size: 0.9rem }
button[aria-pressed="true"] { color: var(--amber); box-shadow: inset 0 0 0 1px var(--amber-spent) }

.dimmer { display: flex; flex: none; align-items: center; gap: 0.4rem; color: var(--amber-soft) }

/* A browser's own slider has a pale track, which would be the brightest thing in the wings. */
input {
  appearance: none;
  width: 7rem;
  height: 2.75rem;
  background: linear-gradient(var(--amber-spent) 0 0) center / 100% 2px no-repeat;
}

input::-webkit-slider-thumb { appearance: none; width: 0.8rem; height: 1.4rem; border-radius: 3px; background: var(--amber-edge) }
input::-moz-range-thumb { width: 0.8rem; height: 1.4rem; border: 0; border-radius: 3px; background: var(--amber-edge) }

@media (width < 44rem) {
  button { padding-inline: 0.5rem; font-size: 0.8rem }
  input { width: min(4.5rem, 18vw) }
}
