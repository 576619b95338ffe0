svg { display: block; width: 100%; overflow: visible }
.map { max-height: 31rem }

text { fill: var(--parchment); font-size: 11.5px; text-anchor: middle }
.name { fill: var(--ivory); font: 17px var(--font-heading); text-transform: capitalize }
.name, .motto { stroke: var(--baize); stroke-width: 3; stroke-linejoin: round; paint-order: stroke }
.tick { text-anchor: end }

.border { fill: none; stroke: var(--line) }
.home { fill: rgb(246 239 220 / 0.05); stroke: var(--line) }
.landmark circle { fill: none; stroke: var(--ivory) }

.heap rect { fill: #38220f; stroke: #97744a }
.heap ellipse { fill: var(--ivory) }

.your-name { fill: var(--brass); font-size: 14px; font-weight: 700; stroke: var(--baize); stroke-width: 4; paint-order: stroke }
.margin { fill: rgb(224 180 92 / 0.25); stroke: var(--brass); stroke-dasharray: 3 3 }
.you { fill: var(--brass); stroke: var(--baize); stroke-width: 1.5 }

.order { fill: var(--ivory); opacity: 0.6 }
.fit { stroke: var(--brass); stroke-width: 2.5; stroke-linecap: round }

.course { fill: none; stroke: var(--brass); stroke-width: 1 }
.board line { stroke: var(--ivory); opacity: 0.35 }
.board circle { fill: var(--brass) }
.board.unjudged line { opacity: 0.15 }
.board.unjudged circle { fill: var(--baize); stroke: var(--parchment) }
