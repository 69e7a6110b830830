.drawing { display: block; width: 100%; height: 100%; fill: none; stroke-linecap: round; stroke-linejoin: round }

[data-string] { transition: stroke 0.8s, stroke-width 0.8s }
[data-string] * { vector-effect: non-scaling-stroke }
[data-glow="full"] { stroke: var(--amber); stroke-width: 1.5 }
[data-glow="half"] { stroke: var(--amber-soft); stroke-width: 1.2 }
[data-glow="out"] { stroke: var(--amber-off); stroke-width: 0.8 }

.flaw { stroke-width: 1; stroke-dasharray: 2 5 }

.hook { stroke: var(--amber-spent); stroke-width: 2 }
.bar { stroke: var(--amber-spent); stroke-width: 10; transition: stroke 0.8s }
.bar.moved { stroke: var(--amber) }
.bar-core { stroke: var(--background); stroke-width: 7 }
.arrow { stroke: var(--amber); stroke-width: 2 }

text {
  fill: var(--amber-soft);
  font: 12px var(--font-legend);
  letter-spacing: 0.06em;
  text-anchor: middle;
  text-transform: uppercase;

  /* A dark halo keeps a label legible where a string passes behind it. */
  stroke: var(--panel);
  stroke-width: 6;
  paint-order: stroke;
}

@media (width < 44rem) {
  text { font-size: 19px; letter-spacing: -0.04em; text-transform: none }
  .side { font-size: 24px }
  .bar { stroke-width: 12 }
  .arrow { stroke-width: 4 }
}

@media (35rem <= width < 66rem) and (height < 30rem) {
  text { font-size: 22px; letter-spacing: -0.04em; text-transform: none }
  .side { font-size: 31px }
  .arrow { stroke-width: 4 }
}
