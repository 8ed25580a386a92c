.letter {
  display: inline-block;
  min-width: 1.3em;
  border-radius: .25em;
  background: var(--blue);
  color: var(--peat);
  font-weight: 700;
  line-height: 1.12;
  text-align: center;
  text-shadow: none;
}
