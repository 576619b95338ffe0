.verdict { display: flex; align-items: center; gap: 2rem; padding: 0.5rem 0 1rem }
.verdict :global(.clerk) { width: clamp(3.5rem, 12vw, 8rem) }
.verdict h2 { margin: 0.2rem 0 0.4rem; font: 500 clamp(1.7rem, 5vw, 3.2rem) / 1.1 var(--font-heading); outline: none }
.verdict :global(:is(.row, .alert)) { margin-top: 1rem }
.verdict :global(.same-orders) { margin-top: 0.6rem }
.eyebrow { color: var(--brass); font-size: 0.8rem; letter-spacing: 0.08em; text-transform: uppercase }
.explanation { max-width: 46rem; font: italic 1.2rem / 1.3 var(--font-heading); color: var(--parchment) }

.effects { display: grid; gap: 1.25rem; grid-template-columns: repeat(3, minmax(0, 1fr)) }

.finding header { display: flex; align-items: baseline; justify-content: space-between }
.finding strong { font: 2.2rem / 1 var(--font-heading); color: var(--parchment) }
.finding.clear strong { color: var(--brass) }
.finding :global(p) { flex: 1 }

@media (max-width: 54rem) {
  .effects { grid-template-columns: minmax(0, 1fr) }
  .verdict { align-items: start; gap: 0.9rem }
  .explanation { font-size: 1.05rem }
}
