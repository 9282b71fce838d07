@import "stet/look";

@palette { color: #4cc3c9; gray: cool }

:root {
  --font-heading: "Iowan Old Style", "Palatino Linotype", Palatino, Georgia, serif;
  --panel: #131b2b;
  --rule: #26324a;
  --foam: #dcfbf7;
  --mist: #a3b1c9;
}

html, body, main { background: #0b111e }

h2 { margin: 0; font: 500 1.2rem var(--font-heading); white-space: nowrap }
dialog h2 { margin-bottom: 1rem; white-space: normal }

main {
  display: flex;
  flex-direction: column;
  gap: 0.9rem;
  /* This keeps the whole cliff and its tools in a wide, short window. */
  max-width: clamp(64rem, 175vh, 110rem);
  margin: auto;
  padding: 0.9rem clamp(0.5rem, 2vw, 1.5rem) 3rem;
}

/* The cliff and the tide chart stand side by side, and share one scale of heights. */
.stage {
  display: grid;
  grid-template-columns: minmax(0, 1fr) clamp(17rem, 25%, 22rem);
  grid-template-areas: "cliff chart" "tools tools";
  overflow: hidden;
  border: 1px solid var(--rule);
  border-radius: 0.75rem;
  background: var(--panel);
}

@media (width < 60rem) {
  .stage { grid-template: "cliff" auto "tools" auto "chart" 29rem / minmax(0, 1fr) }
}
