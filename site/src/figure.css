figure { display: grid; grid-template-rows: minmax(0, 1fr) auto; gap: 0.5rem; height: 100% }
figcaption { margin: 0; color: var(--amber-soft); font-size: 0.875rem; text-align: center }

@media (width < 44rem) {
  figure { gap: 0.2rem }
  figcaption { padding-inline: 0.5rem; font-size: 0.72rem; line-height: 1.2 }
}

@media (35rem <= width < 66rem) and (height < 30rem) {
  figcaption { font-size: 0.72rem; line-height: 1.2 }
}
