.cutaway {
  display: grid;
  overflow: hidden;
  user-select: none;
}

.cutaway > :global(svg) {
  grid-area: 1 / 1;
  width: 100%;
  will-change: transform;
}
