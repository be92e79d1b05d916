@import "stet/look";

@palette { color: #f2b134; gray: warm }

:root {
  --font-heading: Georgia, "Liberation Serif", serif;
  --font-sans: "Segoe UI", "Helvetica Neue", "Liberation Sans", system-ui, sans-serif;
  --panel: #241e21;
  --good: #6fe08f;
  --bad: #ff7a70;
  --distortion: #ff9147;
}

h1, h2, h3, p { margin: 0 }
h2 { font-family: var(--font-heading) }

/* Each source, bus and fault has one color wherever it's drawn. */
.source-voice { --color: #ff92b4; --beat: 1.2s }
.source-guitar { --color: #ffd166; --beat: 0.3s }
.source-keys { --color: #5fdccb; --beat: 1.2s }
.source-drums { --color: #bda4ff; --beat: 0.6s }
.source-none, .bus-none { --color: #a3aebb }
.bus-main { --color: #e9eef4 }
.bus-aux1 { --color: #66b0ff }
.bus-aux2 { --color: #a5d860 }
.bus-aux3 { --color: #ff9a52 }
.mark-feedback { --mark: #ff6159 }
.mark-distortion { --mark: var(--distortion) }
.mark-hiss { --mark: #8fc7ff }
.mark-change { --mark: #ee8cff }
.mark-ringing { --mark: #ffd84d }
.mark-bang { --mark: var(--bad) }
.mark-lost { --mark: #c9c0bb }

.app { max-width: 1560px; margin-inline: auto; padding: 0 16px 20px }

.top { display: flex; flex-wrap: wrap; align-items: center; gap: 4px 20px; padding-block: 8px }
.top h1 { display: flex; align-items: center; gap: 8px; font-size: 20px; white-space: nowrap }
.top h1 svg { color: var(--primary) }
.top [role="tablist"] { flex: 1; min-width: 0; border: 0; box-shadow: none }
.top [role="tab"] { position: relative }
/* A lesson's stars go under its name, so that earning them never widens the row. */
.best { position: absolute; inset: auto 0 2px; color: var(--primary); font-size: 10px; line-height: 1; text-align: center }
.tools { display: flex; flex-wrap: wrap; gap: 4px; margin-left: auto }
[role="tablist"] { flex-wrap: wrap; row-gap: 0 }
[role="tabpanel"] { padding: 0 }

/* bang_notice.stet draws this marker. The tip keeps its box, so that it can be seen to move clear. */
.app:has(.notice-under-tip) .tip { visibility: hidden }

.hall {
  display: grid;
  grid-template: "request request" "stage desk" "mixes desk" 1fr "trace trace" / minmax(0, 1fr) auto;
  gap: 10px 12px;
}

@media (width < 1240px) {
  .top [role="tablist"] { flex-basis: 100%; order: 1 }
  .hall { grid-template: "request" "stage" "trace" "mixes" "desk" / minmax(0, 1fr); max-width: 860px; margin-inline: auto }
}

@media (width < 760px) {
  .app { padding-inline: 8px }
  .tools { margin-left: -8px }
}

@media (prefers-reduced-motion: reduce) {
  *, ::before, ::after { animation: none !important }
}

/* Forced colors drop every fill that isn't a system color, so each view's sheet draws its own again.
   The look stops forcing colors on whatever is pressed or selected, and Chromium can leave what's
   inside it stale when that changes. So each control here is forced in every state, or in none. */
@media (forced-colors: active) {
  .app * { transition: none }
  .app [role="tab"] { forced-color-adjust: none; padding-inline: 6px; background: Canvas; box-shadow: none; color: CanvasText; outline-color: currentColor; outline-offset: -4px }
  .app [role="tab"][aria-selected="true"] { background: Highlight; color: HighlightText }
  .app [role="tab"] * { border-color: currentColor; background: none; color: inherit }
}
