.cutaway {
  display: grid;
  overflow: hidden;
  user-select: none;
}

.cutaway > :global(svg) {
  grid-area: 1 / 1;
  width: 100%;
  will-change: transform;
}

#cliff { cursor: crosshair; touch-action: pinch-zoom; outline: none }
#cliff:focus-visible { outline: 2px solid var(--foam); outline-offset: -4px }

.cursor { fill: #fff2; stroke: #fff; stroke-width: 0.8; stroke-dasharray: 2 1.5 }
