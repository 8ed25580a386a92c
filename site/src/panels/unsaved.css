.unsaved {
  display: block;
  width: fit-content;
  padding: 0 .5em;
  border-radius: .3em;
  background: var(--red);
  color: var(--peat);
  font: 700 .75rem/1.2 var(--font-sans);
}

.failure {
  position: fixed;
  inset: auto 16px 4px;
  z-index: 3;
  display: flex;
  align-items: center;
  gap: 12px;
  width: fit-content;
  margin-inline: auto;
  padding: 2px 4px 2px 14px;
  border-radius: var(--radius);
  background: var(--cream);
  box-shadow: 0 0 0 2px var(--peat);
  color: var(--peat);
  font-size: .9rem;
  line-height: 1.2;
}

button { flex: none; background: var(--peat); color: var(--cream) }
