/* The sea can reach the lowest 24 of the picture's 36 rows, and the heading goes above those. */
.chart {
  --labels: 2.5rem;
  --sea-top: calc(100% * 24 / 36);
  grid-area: chart;
  position: relative;
  font-size: 0.68rem;
  line-height: 1;
  font-variant-numeric: tabular-nums;
}

header {
  position: relative;
  display: flex;
  flex-wrap: wrap;
  align-items: baseline;
  justify-content: space-between;
  gap: 0.4rem;
  padding: 0.8rem 0.9rem 0;
}

p { margin: 0; font-size: 0.82rem; line-height: 1.35 }
#tide-now { color: var(--foam) }
.about, .nobody { color: var(--mist) }
.nobody { position: absolute; inset: 38% 0 auto; text-align: center }

#plot { position: absolute; inset: 0; cursor: ns-resize; user-select: none; outline-offset: -3px }
#plot > *, .rank > * { position: absolute }

#swell-reach, #tide-reach { left: var(--labels); right: 0; background: #46b5bd17 }
#tide-reach { border-block: 1px dashed #6fd0d680 }
#waterline { left: var(--labels); right: 1.5rem; border-top: 1.5px solid var(--foam) }
#waterline.faint { opacity: 0.25 }

.mark { left: 0.5rem; color: var(--mist); translate: 0 50% }
.tally { right: 0.6rem; display: grid; place-items: center; height: calc(100% / 36); color: var(--mist) }
.tally.now { color: #fff; font-weight: 700 }
.tally-title { right: 0.45rem; bottom: calc(var(--sea-top) + 0.3rem); color: var(--mist); writing-mode: vertical-rl }

.ranks { inset: 0 1.8rem 0 var(--labels); display: flex; justify-content: center }
.rank { position: relative; flex: 1; max-width: 4rem; container-type: inline-size }
.rank > * { left: 6%; right: 6%; text-align: center }
.rank b { display: grid; justify-items: center; gap: 0.2rem; bottom: calc(var(--sea-top) + 0.35rem); color: hsl(var(--hue) 80% 74%); font-size: 0.85rem }

/* The line goes behind the bars, and a pointer at each end of it goes in front. */
.level { inset: 0; border-bottom: 1.5px solid var(--foam); pointer-events: none }
.level::before, .level::after { content: ""; position: absolute; z-index: 1; bottom: -4.75px; border: 4px solid transparent }
.level::before { left: 0; border-left-color: var(--foam) }
.level::after { right: 0; border-right-color: var(--foam) }

.bar {
  display: flex;
  align-items: center;
  justify-content: center;
  border-top: 1px solid var(--panel);
  border-radius: 3px;
  background: hsl(var(--hue) 32% 29%);
  color: hsl(var(--hue) 80% 88%);
}

.bar.now { background: hsl(var(--hue) 80% 72%); color: #10141f; font-weight: 700 }

/* With many voices there's no room for the notes, and a letter has to shrink. */
@container (width < 1.3rem) {
  .bar > span { display: none }
  .rank b :global(.letter) { width: 1em; font-size: 0.6rem }
}

@container (width < 0.6rem) { .rank b, .level::before, .level::after { display: none } }

/* Where the chart fills the window's width, a finger has to be able to scroll past it. */
@media (width >= 60rem) { #plot { touch-action: none } }
@media (width < 60rem) {
  .chart { border-top: 1px solid var(--rule) }
  #plot { touch-action: pan-y pinch-zoom }
}
