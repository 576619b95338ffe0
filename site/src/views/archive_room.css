.archive > header { justify-content: space-between }
.archive h2 { margin: 0; font: 500 clamp(1.7rem, 4vw, 2.2rem) / 1.1 var(--font-heading); outline: none }

.archive :global(.boards :is(table, thead, tr, th, td)) { background: none }
