.chart { display: grid; align-content: start; gap: 6px; margin: 0; padding: 10px 14px 12px; border-radius: 14px; background: var(--panel) }
.chart svg { width: 100% }
h3 { color: var(--color); font-size: 15px }

text { fill: #b3a9a4; font-size: 11px; text-anchor: middle }
.decibels { text-anchor: end }
.rule { stroke: #ffffff14 }
.clip-zone { fill: #ff4d4226 }
.hiss { fill: #8fc7ff2e }
.wanted { fill: #6fe08f38; stroke: var(--good) }

.now, .before, .distorted { fill: none; stroke-linejoin: round }
.now { stroke: var(--color); stroke-width: 2.5 }
.before { stroke: #fffa; stroke-width: 1.5; stroke-dasharray: 4 4 }
.distorted { stroke: var(--distortion); stroke-width: 9; stroke-dasharray: 2 2 }

.dot circle { fill: var(--color); stroke: var(--panel); stroke-width: 1.5 }
.dot text { fill: #fff; stroke: var(--panel); stroke-width: 3; paint-order: stroke; font-weight: 700 }
.highlight rect { fill: var(--mark); opacity: 0.18 }
.highlight text { fill: var(--mark); font-size: 10px; font-weight: 700 }

.key { display: flex; flex-wrap: wrap; gap: 4px 16px; margin: 0; padding: 0; color: var(--muted-foreground); font-size: 12px; list-style: none }
.key li { display: flex; align-items: center; gap: 6px; margin: 0 }
.key svg { width: 24px }

@media (width < 560px) {
  text { font-size: 13px }
}

/* A drawing keeps its own colors, so it has to keep the background that they were chosen for. */
@media (forced-colors: active) {
  svg { forced-color-adjust: none; background: var(--panel) }
}
