.job { display: grid; grid-template-columns: minmax(0, 1fr) 330px; gap: 16px }
.desk { display: flex; flex-direction: column; gap: 12px }
h2 { margin: 2px 0 4px; font: 700 1.6rem var(--font-heading) }
.story { font-size: .9rem; color: var(--faded) }

@media (max-width: 1000px) {
  .job { grid-template-columns: minmax(0, 1fr); gap: 10px }
  .desk { display: contents }
  .brief { order: -1; padding: 10px 12px }
  h2 { margin: 0; font-size: 1.25rem }
  .story { font-size: .8rem; line-height: 1.3 }
}

@media (max-width: 700px) {
  .job { gap: 6px }
  .brief { padding-block: 6px }
}
