.cutaway {
  display: grid;
  container-type: inline-size;
  overflow: hidden;
  user-select: none;
}

.cutaway > :global(svg) {
  grid-area: 1 / 1;
  width: 100%;
  will-change: transform;
}

/* As the picture shrinks, what's written on it is enlarged to stay readable. */
@container (width < 54rem) { .cutaway > :global(svg) { --text-scale: 1.55 } }
@container (width < 40rem) { .cutaway > :global(svg) { --text-scale: 2.1 } }
@container (width < 30rem) { .cutaway > :global(svg) { --text-scale: 2.8 } }
@container (width < 22rem) { .cutaway > :global(svg) { --text-scale: 3.3 } }

#cliff { cursor: crosshair; touch-action: pinch-zoom; outline: none }
#cliff:focus-visible { outline: 2px solid var(--foam); outline-offset: -4px }

.cursor { fill: #fff2; stroke: #fff; stroke-width: 0.8; stroke-dasharray: 2 1.5 }
.sights { stroke: #fff9; stroke-width: 1px; stroke-dasharray: 4 3; vector-effect: non-scaling-stroke }
