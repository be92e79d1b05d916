.review { display: grid; grid-template-columns: 300px minmax(0, 1fr); align-items: start; gap: 12px }
.toolbar { display: flex; flex-wrap: wrap; align-items: center; justify-content: space-between; gap: 8px; margin-bottom: 8px; padding-inline: 6px }
.lamp { width: 8px; height: 8px; border-radius: 50%; background: var(--mark) }
.charts { display: grid; grid-template-columns: 1fr 1fr; gap: 10px }

.timeline { display: grid; gap: 8px; padding: 14px; border-radius: 14px; background: var(--panel); font-size: 13.5px }
h3 { font: 18px / 1.25 var(--font-heading) }
ol { max-height: 460px; margin: 0; padding: 3px; overflow-y: auto; list-style: none }
li { margin: 0 }

.move { display: grid; justify-content: start; gap: 0; width: 100%; padding: 6px 10px; border-left: 3px solid #fff2; border-radius: 0 8px 8px 0; font-size: inherit; text-align: left; white-space: normal }
.move:hover { background: #ffffff0c }
.move[aria-pressed="true"] { border-color: var(--primary); background: #f2b1341c }
.consequence { color: var(--mark); font-size: 12.5px; font-weight: 700 }
.slips { display: grid; gap: 6px; padding-top: 8px; border-top: 1px solid #fff2 }
.slip { display: grid; padding-inline: 16px 10px }
.moral { padding: 8px 10px; border-radius: 8px; background: #6fe08f17 }

@media (width < 1100px) {
  .review { grid-template-columns: minmax(0, 1fr) }
}

@media (width < 760px) {
  .charts { grid-template-columns: 1fr }
}

@media (forced-colors: active) {
  .lamp { border: 4px solid }
  .move[aria-pressed="true"] { forced-color-adjust: auto; padding: 4px 8px 4px 10px; border: 3px solid Highlight; color: ButtonText }
}
