.debrief { display: grid; grid-template-columns: minmax(0, 1fr); gap: 10px }

.summary { display: flex; flex-wrap: wrap; align-items: center; justify-content: space-between; gap: 12px 24px; padding: 14px 18px; border-radius: 14px; background: var(--panel); outline: none }
h2 { font-size: 26px; font-weight: 400 }
h2 small { display: block; color: var(--primary); font: 700 12px var(--font-sans); letter-spacing: 0.04em }

.stars { display: flex; flex-wrap: wrap; gap: 6px 22px; margin: 0; padding: 0; list-style: none; font-size: 13.5px }
.stars li { display: flex; align-items: center; gap: 7px; margin: 0; color: var(--muted-foreground) }
.stars :global(svg) { display: block; width: 26px; height: 26px }
.stars .is-earned { color: var(--foreground) }
.is-earned :global(svg) { color: var(--primary); fill: currentColor; animation: appear 0.5s ease-out }

@keyframes appear { from { scale: 0; rotate: -120deg } }

@media (forced-colors: active) {
  .is-earned :global(svg) { color: inherit }
}
