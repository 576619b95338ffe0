.overview { display: grid; gap: 1.25rem; grid-template-columns: repeat(3, minmax(0, 1fr)) }

.ways { grid-column: span 2 }
.record > div { display: grid; gap: 0.6rem; align-self: center; width: min(100%, 19rem) }
.figures { display: grid; grid-template-columns: 1fr 1fr; gap: 0.6rem; margin: auto 0 0; text-align: center }
.figures dt { color: var(--parchment); font-size: 0.8rem; font-weight: 400 }
.figures dd { margin: 0; font: 1.4rem var(--font-heading) }

.report :global(.ledger :is(table, thead, tr, th, td)) { background: #0c1d1b }

@media (max-width: 54rem) {
  .overview { grid-template-columns: minmax(0, 1fr) }
  .ways { grid-column: auto }
}
