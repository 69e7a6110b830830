.repair { display: grid; justify-items: start; gap: 0.9rem }

ol { display: grid; gap: 0.6rem; padding: 0; list-style: none; counter-reset: step }

li {
  display: grid;
  grid-template-columns: auto 1fr;
  gap: 0.4rem 0.75rem;
  margin: 0;
  line-height: 1.45;
  counter-increment: step;
}

li::before {
  content: counter(step);
  width: 1.45rem;
  height: 1.45rem;
  border: 1px solid var(--amber-spent);
  border-radius: 50%;
  font: 0.75rem/1.35rem var(--font-legend);
  text-align: center;
}

button { min-height: 2.75rem }
.offer { grid-column: 2; justify-self: start; color: var(--amber-soft) }

.mended { display: flex; align-items: center; gap: 0.75rem }
.mended button { border: 1px solid var(--amber-edge) }
.mended span { font-size: 0.8rem }
