.thumbnail { --trim: none; flex: none; width: clamp(4.5rem, 8vw, 7rem); height: clamp(4.5rem, 8vw, 7rem); overflow: hidden }
.thumbnail :global(.king) { stroke-width: 1 }

@media (width < 66rem) {
  .thumbnail { width: 3.6rem; height: 3.6rem }
}
