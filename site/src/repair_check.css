.repair-check { display: grid; gap: 0.5rem; padding-top: var(--inset); border-top: 1px solid var(--border) }
.outcomes { display: grid; grid-template-columns: 1fr 1fr; gap: 0.5rem; margin-top: 0.25rem }
.outcome { grid-column: 1; display: flex; flex-wrap: wrap; align-items: center; gap: 0.25rem 0.5rem }
.outcome:last-child { grid-area: 1 / 2 }
.outcome p { flex: 1 1 7.5rem }
.outcome .legend { display: block }
