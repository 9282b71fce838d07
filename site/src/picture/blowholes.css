.draft, .label { --tint: hsl(var(--hue) 85% 76%) }

.draft path { fill: none; stroke: #cfdcf0; stroke-width: 1.2; stroke-dasharray: 1 6; stroke-linecap: round }
.draft.hooting path { stroke: var(--tint); stroke-width: 1.8; stroke-dasharray: 3 4 }
.draft circle { fill: hsl(var(--hue) 90% 86%) }

.label { font-size: 7px; font-weight: 700 }
.label > * { scale: var(--text-scale, 1) }
.label circle { fill: #161a26; stroke: var(--tint); stroke-width: 0.8 }
.number { fill: var(--tint); text-anchor: middle }
.sounding circle { fill: var(--tint); stroke: #161a26 }
.sounding .number { fill: #161a26 }
.note { font-size: 9px; fill: #fff; stroke: #161a26aa; stroke-width: 2; stroke-linejoin: round; paint-order: stroke }

/* Beside its number, an enlarged note would run into the next voice's, so it goes above. */
@container (width < 40rem) {
  .note { font-size: 7.5px; text-anchor: middle; transform: translate(-8px, -9px) }
}
