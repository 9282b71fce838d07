.letter {
  display: inline-grid;
  place-content: center;
  width: 1.25em;
  height: 1.25em;
  border-radius: 0.2em;
  color: #161a26;
  font-family: var(--font-sans);
  font-weight: 700;
  line-height: 1;
}
