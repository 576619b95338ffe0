.archive > header { justify-content: space-between }
.archive h2 { margin: 0; font: 500 clamp(1.7rem, 4vw, 2.2rem) / 1.1 var(--font-heading); outline: none }

.archive :global(.boards :is(table, thead, tr, th, td)) { background: none }

.trends { display: grid; gap: 0.5rem 2rem; grid-template-columns: repeat(auto-fit, minmax(min(14rem, 100%), 1fr)) }
.trends figure { margin: 0 }
.trends figcaption { color: var(--ivory); font: 1.05rem var(--font-heading) }
