.announcement { display: grid; gap: var(--inset); scroll-margin-top: 8rem }
.prompt { display: grid; gap: 0.45rem }
.prompt h2 { font: 400 clamp(1.45rem, 2.5vw, 2.1rem)/1.15 var(--font-heading) }
.detail { color: var(--amber-soft) }
.detail.asks { color: var(--amber); font: italic 1.3rem/1.2 var(--font-heading) }
.reason { color: var(--amber-soft); font-size: 0.875rem; line-height: 1.2 }

.retries { display: flex; flex-wrap: wrap; gap: 0.5rem }
.retries button { min-height: 2.75rem; border-color: var(--amber-edge) }

.tie details { margin: 0; padding: 0.6rem 0; border: 0; border-top: 1px solid var(--border); border-radius: 0 }
.tie summary { font: 400 1.25rem/1.3 var(--font-heading) }
.tie :global(.repair) { margin-block: 0.5rem 0.3rem }

.confirmation { display: grid; gap: 0.5rem; padding-top: var(--inset); border-top: 1px solid var(--border) }

@media (width < 44rem) {
  .prompt { align-content: center; min-height: var(--figure-height); margin-left: var(--figure-width); padding: 2.4rem 0 0 0.4rem }
}

@media (35rem <= width < 66rem) and (height < 30rem) {
  .prompt { gap: 0.2rem; min-height: 0; margin: 0; padding: 0 }
  .prompt h2 { font-size: clamp(1.15rem, 2.8vw, 1.45rem) }
  .detail.asks { font-size: 1.15rem }
  .reason { font-size: 0.8rem; line-height: 1 }
}
