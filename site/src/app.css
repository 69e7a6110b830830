.console {
  --inset: 1.25rem;
  --gutter: 0.75rem;

  max-width: 90rem;
  margin-inline: auto;
  padding: 0 var(--gutter) var(--gutter);
}

header { display: flex; align-items: center; gap: 0.75rem; height: 3.75rem; padding-inline: 0.4rem 0 }
h1 { flex: 1; font-size: 1.3rem; font-weight: 400; letter-spacing: 0.02em }

main {
  display: grid;
  grid-template: "suspects desk" / 15.5rem 1fr;
  gap: var(--gutter);
}

.suspects { grid-area: suspects }
.desk { grid-area: desk; display: flex; flex-direction: column; gap: var(--inset) }
.desk:focus-visible { outline: none }
