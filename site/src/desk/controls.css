.slider { position: relative; border-radius: 8px; cursor: ns-resize; touch-action: none; user-select: none }
.slider:has(:focus-visible) { outline: 2px solid var(--ring) }
.slider input { position: absolute; inset: 0; width: 100%; min-width: 0; height: 100%; opacity: 0; pointer-events: none }
.setting { font-size: 12px; font-variant-numeric: tabular-nums }

.knob { display: flex; align-items: center; gap: 2px }
.knob svg { width: var(--knob-size, 44px) }
.knob .setting { width: 24px; color: #e8edf3 }
.knob.is-off .setting { color: var(--desk-print) }
.track, .arc { fill: none; stroke: #12161b; stroke-width: 3 }
.arc { stroke: var(--color) }
.skirt { fill: #0d1014; stroke: #0d1014; stroke-width: 2; stroke-dasharray: 2 2 }
.knob-cap { fill: var(--color); stroke: #fff4 }
.is-off .knob-cap { fill: color-mix(in srgb, var(--color) 55%, #222) }
.pointer { stroke: #0d1014; stroke-width: 3; stroke-linecap: round }

.fader { position: relative; width: 36px; height: 150px; margin-block: 14px }
.fader::before { content: ""; position: absolute; z-index: 1; inset: -4px 15px; border-radius: 3px; background: #090b0e }
.mark { position: absolute; inset-inline: 7px; height: 1px; background: #56616f }
.mark.unity { inset-inline: 0; height: 2px; background: #c4ccd6 }

.fader-cap {
  position: absolute;
  z-index: 2;
  inset-inline: 1px;
  translate: 0 50%;
  border-radius: 4px;
  background: linear-gradient(#fff6, transparent 45%, #0003), var(--cap, #d9dee5);
  box-shadow: 0 3px 5px #000a;
  color: #12161b;
  font-weight: 700;
  line-height: 26px;
  text-align: center;
}

.switch {
  width: 48px;
  height: 24px;
  min-height: 0;
  padding: 0;
  border: 1px solid #0d1014;
  border-radius: 4px;
  background: #434d5a;
  box-shadow: inset 0 1px #fff2, 0 2px 2px #0007;
  color: #dde3ea;
  font-size: 10.5px;
  font-weight: 700;
  letter-spacing: 0.03em;
  text-transform: uppercase;
}

.switch:hover { filter: brightness(1.15) }
.switch[aria-pressed="true"] { background: var(--lit); box-shadow: 0 0 10px -1px var(--lit); color: #12161b }

@media (forced-colors: active) {
  .track { stroke: CanvasText; stroke-width: 0.5 }
  .arc { stroke: CanvasText }
  .fader::before, .mark, .mark.unity { background: CanvasText }
  .fader-cap { border: 2px solid ButtonText; background: ButtonFace; color: ButtonText; line-height: 22px }
  .switch { forced-color-adjust: none; border-color: ButtonText; background: ButtonFace; box-shadow: none; color: ButtonText; outline-color: CanvasText }
  .switch:hover { filter: none }
  .switch[aria-pressed="true"] { background: Highlight; box-shadow: none; color: HighlightText }
}
