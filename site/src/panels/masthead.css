header, .choices, .listen { display: flex; align-items: center; gap: 0.5rem }
header { flex-wrap: wrap; gap: 0.6rem 1rem }

hgroup { flex: 1 }
h1 { font-size: clamp(1.3rem, 4vw, 1.75rem); font-weight: 500; white-space: nowrap }
p { margin: 0; color: var(--mist) }

select { width: auto; min-width: 0; background-color: var(--panel); text-overflow: ellipsis }

.listen { gap: 0.75rem }
.listen input { width: 6rem }
.listen button { min-width: 6.5rem }

@media (width < 66rem) {
  .choices { order: 1; flex-wrap: wrap; width: 100% }
  select { flex: 1 0 auto }
}

/* A phone has its own volume buttons, and needs a whole row for the tuning's name. */
@media (width < 34rem) {
  #tuning { order: 1; width: 100% }
  .listen input { display: none }
}
