.fault-card { width: min(46rem, 100vw - 1rem); max-width: none }

.title { display: flex; align-items: start; justify-content: space-between; gap: 1rem }
h2 { font: 400 1.7rem/1.3 var(--font-heading) }

.feel { min-height: 2.75rem; justify-self: start; border: 1px solid var(--amber-edge) }

.contents { display: grid; grid-template-columns: 2fr 3fr; gap: 1.5rem }
.picture { height: 28rem }
h3 { margin-bottom: 0.4rem }
h3:not(:first-child) { margin-top: 1.25rem }

@media (width < 44rem) {
  .contents { grid-template-columns: 1fr; gap: 1rem }
  .picture { height: 16rem }
}
