.console {
  --inset: 1.25rem;
  --gutter: 0.75rem;

  max-width: 90rem;
  margin-inline: auto;
  padding: 0 var(--gutter) var(--gutter);
}

header { display: flex; align-items: center; gap: 0.75rem; height: 3.75rem; padding-inline: 0.4rem 0 }
h1 { flex: 1; font-size: 1.3rem; font-weight: 400; letter-spacing: 0.02em }

.notices { padding: 0 0.4rem var(--gutter); color: var(--amber) }

main {
  display: grid;
  grid-template: "suspects figure desk" / 16rem minmax(0, 4fr) minmax(0, 5fr);
  gap: var(--gutter);
}

.suspects { grid-area: suspects }
.figure { grid-area: figure; position: sticky; top: var(--gutter); height: clamp(38rem, 100dvh - 4.5rem, 56rem) }
.desk { grid-area: desk; position: relative; display: flex; flex-direction: column; gap: var(--inset) }
.desk:focus-visible { outline: none }

@media (width < 66rem) {
  main { grid-template: "figure desk" "suspects suspects" / minmax(0, 2fr) minmax(0, 3fr) }
  .figure { position: relative; top: 0; height: clamp(20rem, 100dvh - 4.5rem, 38rem) }
}

/* On a phone the drawing sits in the key's top corner, where the prompt leaves room for it. */
@media (width < 44rem) {
  .console { --inset: 0.75rem; --gutter: 0.5rem; --figure-width: 50%; --figure-height: clamp(15rem, 41svh, 24rem) }
  header { gap: 0.25rem; height: 3.25rem }
  h1 { font-size: clamp(0.85rem, 4.2vw, 1.05rem); line-height: 1.1 }
  main { grid-template: "desk" "suspects" / minmax(0, 1fr) }

  .figure {
    grid-area: desk;
    width: var(--figure-width);
    height: var(--figure-height);
    margin-top: var(--inset);
    padding: 0 0.3rem;
    border: 0;
    background: none;
  }
}

/* A phone on its side keeps the drawing in a column of its own, and has no height to spare. */
@media (35rem <= width < 66rem) and (height < 30rem) {
  .console { --inset: 0.6rem; --gutter: 0.5rem }
  header { height: 2.75rem }
  main { grid-template: "figure desk" "suspects suspects" / minmax(0, 1fr) minmax(0, 2fr) }
  .figure { grid-area: figure; width: auto; height: calc(100svh - 3.25rem); margin: 0 }
}
