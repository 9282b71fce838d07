footer {
  display: grid;
  grid-template-columns: repeat(auto-fit, minmax(15rem, 1fr));
  align-items: start;
  gap: 1.25rem 2rem;
  padding: 0.75rem 0.9rem 0;
}

section:last-of-type { grid-column: 1 / -1; max-width: 40rem }
details { grid-column: 1 / -1; max-width: 30rem }

p { margin: 0.35rem 0 0; color: var(--mist) }
