header, .choices, label { display: flex; align-items: center; gap: 0.5rem }
header { flex-wrap: wrap; gap: 0.6rem 1rem }

hgroup { flex: 1 }
h1 { font-size: clamp(1.3rem, 4vw, 1.75rem); font-weight: 500; white-space: nowrap }
p { margin: 0; color: var(--mist) }

select { width: auto; min-width: 0; background-color: var(--panel); text-overflow: ellipsis }

/* The switch goes under the volume, since a short window has no room for it alongside. */
.listen { display: grid; grid-template-columns: auto auto; align-items: center; gap: 0 0.75rem }
.volume { width: 0; min-width: 100% }
.volume :global(input) { height: 1.5rem }
.listen button { grid-area: 1 / 2 / span 2; min-width: 6.5rem }
label { min-height: 1.5rem; white-space: nowrap }
label input { margin: 0 }

/* A touch screen's controls are larger, and the menus give way before the title does. */
@media (width >= 66rem) {
  header { flex-wrap: nowrap }
  hgroup { min-width: min-content }
  .choices { min-width: 0 }
  .choices button, .listen { flex: none }
}

@media (width < 66rem) {
  .choices { order: 1; flex-wrap: wrap; width: 100% }
  select { flex: 1 0 auto }
}

/* A phone has its own volume buttons, and needs whole rows for the switch and the tuning's name. */
@media (width < 34rem) {
  #tuning { order: 1; width: 100% }
  .listen { display: contents }
  .volume { display: none }
  label { width: 100%; min-height: 2rem }
}
