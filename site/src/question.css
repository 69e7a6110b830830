.answers {
  display: grid;
  grid-template-columns: 1fr 1fr;
  gap: 0.5rem;
}

button {
  position: relative;
  height: auto;
  border: 1px solid var(--amber-spent);
  background: var(--background);
  white-space: normal;
}

button:active { background: var(--amber-wash) }

@media (hover: hover) {
  button:hover { border-color: var(--amber); background: var(--amber-wash) }
}

.answer {
  justify-content: start;
  gap: 0.6rem;
  min-height: 4.5rem;
  padding: 0.4rem 0.6rem;
  font-size: 1.05rem;
  line-height: 1.25;
  text-align: start;
  text-wrap: balance;
}

.unsure { min-height: 3rem; border-style: dashed; color: var(--amber-soft) }

/* It fills the gap after three answers, and has a row to itself after four. */
.unsure:nth-child(odd) { grid-column: 1 / -1 }

kbd {
  position: absolute;
  top: 0.25rem;
  right: 0.2rem;
  border: 0;
  background: none;
  box-shadow: none;
  color: var(--amber-soft);
  font: 0.72rem/1 var(--font-legend);
}

@media (width < 44rem) {
  .answer { gap: 0.3rem; padding-inline: 0.35rem; font-size: 0.95rem }
}

@media (width < 22.5rem) {
  .answer { flex-direction: column; gap: 0.1rem; font-size: 0.85rem; text-align: center }
}

@media (35rem <= width < 66rem) and (height < 30rem) {
  .answers { gap: 0.4rem }
  .answer { min-height: 0; padding-block: 0.15rem }
  .unsure { min-height: 2.75rem }
}
