.letter {
  display: inline-block;
  min-width: 1.15em;
  border-radius: .25em;
  background: #fff;
  box-shadow: 0 0 0 1px var(--peat);
  color: var(--peat);
  font-weight: 700;
  line-height: 1.15;
  text-align: center;
  text-shadow: none;
}
