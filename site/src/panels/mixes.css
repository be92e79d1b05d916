.mixes { grid-area: mixes; display: grid; grid-template-columns: repeat(4, minmax(0, 1fr)); gap: 6px }
.mix { container-type: inline-size; display: grid; padding: 6px 4px 4px; border-top: 3px solid var(--color); border-radius: 4px 4px 12px 12px; background: var(--panel) }
h2 { display: flex; align-items: center; justify-content: space-between; padding: 0 4px 2px; font: 700 12.5px var(--font-sans); white-space: nowrap }
h2 small { color: var(--color); font-size: 11px }

.part { display: grid; grid-template-columns: 38px 1fr 22px; align-items: center; gap: 3px; min-height: 28px; padding: 0 4px; border-radius: 6px; font-size: 12px }
.part:hover { background: #fff1 }
.part[aria-pressed="true"] { background: #fff1; box-shadow: inset 0 0 0 1px #fff5 }
.part:not(.mark-none) { background: color-mix(in srgb, var(--mark) 32%, transparent); font-weight: 700 }

.scale { position: relative; height: 6px; background: #0008 }
/* The bar and its level make way for a fault's word, so that the row keeps the same height. */
.scale:has(.fault), .scale:has(.fault) + .level { translate: 0 5px }
.fault { position: absolute; bottom: 10px; font-size: 11px; line-height: 1 }
.bar { position: absolute; inset: 0 auto; left: 0; background: var(--color) }
.range { position: absolute; inset-block: -4px; border-radius: 2px; background: #ffffff26 }
.range.is-asked-for { inset-block: -5px; background: #6fe08f45; box-shadow: 0 0 0 1px var(--good) }
.level { font-variant-numeric: tabular-nums; text-align: right }

@container (width < 140px) {
  h2 small { display: none }
}

@media (width < 620px) {
  .mixes { grid-template-columns: 1fr 1fr }
}

@media (forced-colors: active) {
  .part[aria-pressed="true"] { forced-color-adjust: auto; padding-inline: 2px; border: 3px solid Highlight; color: ButtonText }
  .scale { border-bottom: 1px solid CanvasText }
  .bar { background: CanvasText }
  .range { border: 1px solid CanvasText }
  .range.is-asked-for { border-color: Highlight; background: Highlight }
}
