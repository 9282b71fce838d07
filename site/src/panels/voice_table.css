.voices {
  --border: var(--rule);
  padding: 0.25rem 0.9rem;
  border: 1px solid var(--rule);
  border-radius: 0.75rem;
  background: var(--panel);
  font-variant-numeric: tabular-nums;
}

.voices :global(:is(table, thead, tr, th, td)) { background: var(--panel) }

b {
  display: inline-grid;
  place-content: center;
  min-width: 1.4rem;
  height: 1.4rem;
  border-radius: 1rem;
  background: hsl(var(--hue) 85% 76%);
  color: #161a26;
}

.name { display: inline-flex; align-items: center; gap: 0.35rem }
.asleep { color: var(--mist) }

/* The line under the word shows how much air is moving. */
.manner { position: relative; display: inline-block; width: 8rem; color: hsl(var(--hue) 85% 80%) }

.manner::after {
  content: "";
  position: absolute;
  inset: auto 0 -2px;
  border-top: 2px solid;
  transform: scaleX(var(--strength));
  transform-origin: left;
}
