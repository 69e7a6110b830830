.thumbnail { --trim: none; flex: none; width: 5rem; height: 5rem; overflow: hidden }
.thumbnail :global(.king) { stroke-width: 1 }

@media (width < 66rem) {
  .thumbnail { width: 3.6rem; height: 3.6rem }
}
