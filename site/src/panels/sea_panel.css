.sea { display: grid; grid-template-columns: repeat(4, minmax(0, 1fr)); gap: 0.75rem }

@media (width < 66rem) { .sea { grid-template-columns: repeat(2, minmax(0, 1fr)) } }
@media (width < 34rem) { .sea { grid-template-columns: minmax(0, 1fr) } }

.rhythm, .sluice {
  padding: 0.6rem 0.9rem 0.75rem;
  border: 1px solid var(--rule);
  border-radius: 0.75rem;
  background: var(--panel);
}

.add { height: auto; border: 1px dashed #44547a; border-radius: 0.75rem; background: none; color: var(--mist) }

header { display: flex; align-items: center; justify-content: space-between; gap: 0.5rem; height: 2rem }

svg { flex: 1; min-width: 0; height: 2rem }
path { fill: none; stroke: #46b5bd; stroke-width: 1.3; stroke-linejoin: round }
circle { fill: var(--foam) }

label { grid-template-columns: 2.8rem minmax(0, 1fr) 3.6rem; align-items: center; color: var(--mist); font-weight: 400 }
label > :global(*) { grid-column: auto }
.reading { color: var(--foam); font-variant-numeric: tabular-nums; text-align: right; white-space: nowrap }

.sluice header { align-items: baseline; height: auto; min-height: 2rem }
.sluice h2 :global(.letter) { font-size: 1rem }
.sluice p { max-height: 4.5em; margin: 0; overflow-y: auto; color: var(--foam); text-align: right }
.sluice > label { grid-template-columns: auto minmax(0, 1fr) 2.6rem }

.ticks { display: flex; flex-wrap: wrap; gap: 0 0.9rem }
.ticks label { display: flex; gap: 0.35rem; min-height: 2rem }
.ticks input { margin: 0 }
