.tally { margin-bottom: 0.9rem; line-height: 1 }
.tally strong { font: 400 2.4rem/1 var(--font-legend) }

.bank { display: grid; gap: clamp(0.5rem, 1.35vh, 1.2rem); padding: 0; list-style: none }
.bank li { display: flex; flex-wrap: wrap; gap: 0.3rem; margin: 0 }
.bank .legend { flex-basis: 100%; transition: color 0.6s }
.bank li:not(:has(.lit)) .legend { color: var(--amber-spent) }

.hint { margin-top: 0.9rem; color: var(--amber-soft); font-size: 0.875rem }

.lamp {
  display: flex;
  flex: 1;
  align-items: center;
  justify-content: start;
  gap: 0.5rem;
  min-height: clamp(2.1rem, 5vh, 2.75rem);
  padding: 0 0.6rem;
  border: 1px solid var(--border);
  border-radius: 4px;
  background: var(--background);
  color: var(--amber-spent);
  font-size: 0.875rem;
  transition: color 0.6s, background 0.6s, border-color 0.6s;
}

.lamp::before {
  content: "";
  flex: none;
  width: 0.55rem;
  height: 0.55rem;
  border: 1px solid;
  border-radius: 50%;
  transition: background 0.6s, box-shadow 0.6s;
}

.lamp.lit { border-color: var(--amber-off); background: var(--amber-wash); color: var(--amber) }
.lamp.lit::before { background: var(--amber); box-shadow: 0 0 7px var(--amber-edge) }

.pips { display: none; flex-wrap: wrap; align-items: center; gap: 0.3rem 0.2rem }
.pips i { width: 0.4rem; height: 0.4rem; border-radius: 50%; background: var(--amber-off); transition: background 0.6s }
.pips .lit { background: var(--amber) }
.pips .legend { margin-left: 0.5rem }

@media (hover: hover) {
  .lamp:hover { border-color: var(--amber-edge) }
}

@media (width < 66rem) {
  .pips { display: flex }
  .bank { grid-template-columns: repeat(auto-fill, minmax(12.5rem, 1fr)) }
}

@media (width < 44rem) {
  .pips { position: absolute; top: 1rem; left: calc(var(--figure-width) + 0.4rem) }
  .pips .legend { flex-basis: 100%; margin: 0 }
  .bank { grid-template-columns: 1fr; gap: 0.3rem }
  .bank li { flex-wrap: nowrap; align-items: center }
  .bank .legend { flex-basis: 5.6rem }
}

@media (35rem <= width < 66rem) and (height < 30rem) {
  .pips { position: static }
  .pips .legend { flex-basis: auto; margin-left: 0.5rem }
}
