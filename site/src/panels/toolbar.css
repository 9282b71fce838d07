.toolbar {
  grid-area: tools;
  display: flex;
  flex-wrap: wrap;
  align-items: center;
  gap: 0.5rem 0.75rem;
  padding: 0.6rem 0.75rem;
  border-top: 1px solid var(--rule);
}

.dab { aspect-ratio: 1; border-radius: 50%; background: currentColor }

#hint { flex: 1 1 20rem; margin: 0; color: var(--mist) }

@media (width < 34rem) {
  .toolbar { justify-content: space-between }
  .segmented:first-child { width: 100% }
  .segmented:first-child button { flex: 1; gap: 0.25rem; padding-inline: 0; font-size: 0.875rem }
}
