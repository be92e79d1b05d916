.tracer {
  grid-area: trace;
  display: grid;
  grid-template-columns: 210px minmax(0, 1fr) minmax(0, 490px);
  align-items: center;
  gap: 8px 18px;
  padding: 10px 16px 8px;
  border-radius: 14px;
  background: var(--panel);
  scroll-margin: 8px;
}

h2 { color: var(--color); font-size: 16px }
h2 small { display: block; font: 700 12px var(--font-sans); letter-spacing: 0.04em }

.path { display: flex; margin: 0; padding: 0; list-style: none }
.path li { position: relative; display: grid; flex: 1; justify-items: center; gap: 2px; min-width: 0; margin: 0; font-size: 12px; white-space: nowrap }
.path li:not(:last-child)::before { content: ""; position: absolute; top: 15px; left: 50%; width: 100%; border-top: 3px solid var(--color) }
.path b { z-index: 1; width: 33px; border: 2px solid var(--color); border-radius: 50%; background: var(--panel); line-height: 29px; text-align: center }
.path .is-dark { --color: #4a4145; color: var(--muted-foreground) }
.path .is-distorted { --color: var(--distortion) }
.path li:not(.mark-none) b { border-color: var(--mark); background: var(--mark); box-shadow: 0 0 10px var(--mark); color: #17110f }

.remarks { font-size: 14px; line-height: 1.35 }
.remarks strong { color: var(--mark) }

@media (width < 1240px) {
  .tracer { grid-template-columns: minmax(0, 1fr); padding-inline: 10px }

  /* The desk is below this here, and shouldn't jump about as remarks come and go. */
  .tracer .remarks { min-height: 2lh }
}

@media (width < 560px) {
  .path li { font-size: 10px }
  .tracer .remarks { min-height: 4lh }
}

@media (forced-colors: active) {
  .path li:not(.mark-none) b { outline: 3px solid Highlight }
}
