.dimmer { display: flex; flex: none; align-items: center; gap: 0.4rem; color: var(--amber-soft) }

/* A browser's own slider has a pale track, which would be the brightest thing in the wings. */
input { appearance: none; width: 7rem; height: 2.75rem; background: none }
input::-webkit-slider-runnable-track { height: 2px; background: var(--amber-spent) }
input::-moz-range-track { height: 2px; background: var(--amber-spent) }

input::-webkit-slider-thumb {
  appearance: none;
  width: 14px;
  height: 22px;
  margin-top: -10px;
  border: 1px solid var(--amber-soft);
  border-radius: 3px;
  background: var(--amber-off);
  box-shadow: none;
}

input::-moz-range-thumb {
  width: 12px;
  height: 20px;
  border: 1px solid var(--amber-soft);
  border-radius: 3px;
  background: var(--amber-off);
  box-shadow: none;
}

@media (width < 44rem) {
  input { width: min(4.5rem, 18vw) }
}
