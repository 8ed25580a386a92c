.gear {
  display: inline-grid;
  flex: none;
  place-content: center;
  width: 1.3em;
  height: 1.3em;
  border-radius: 50%;
  box-shadow: 0 0 0 1px var(--peat);
  color: var(--peat);
  vertical-align: middle;
}

.gear :global(svg) { width: .95em; height: .95em; stroke-width: 3 }

.big_engine { background: var(--red) }
.wide_tracks { background: var(--green) }
.cable_drum { background: #fff }
.towing_eye { background: var(--yellow) }
