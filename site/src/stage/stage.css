.stage { grid-area: stage; align-self: start; position: relative; container-type: inline-size; user-select: none }
.stage > svg { display: block; width: 100%; border-radius: 14px }

.placed { position: absolute; display: flex; gap: 2px; translate: -50% -50%; font-size: max(10px, 1.85cqw) }
.placed button { min-width: 0; min-height: 0; border-radius: 99px; font-size: inherit }
.placed :global(svg) { width: 1.1em; height: 1.1em }

.tag, .power { height: 1.9em; box-shadow: 0 2px 4px #0008 }
.tag { gap: 0.2em; padding: 0 0.6em; border: 1.5px solid var(--color); background: var(--color); color: #17110f; font-weight: 700; cursor: grab; touch-action: none }
.tag.is-loose { border-style: dashed; background: #1a1416; color: var(--color) }
.tag[aria-pressed="true"] { outline: 2px solid #fff; outline-offset: 1px }

.power { width: 1.9em; padding: 0; border: 1.5px solid currentColor; background: #1a1416; color: var(--bad) }
.power[aria-pressed="true"] { border-color: #0d2a17; background: var(--good); color: #0d2a17 }

.socket { width: max(28px, 6cqw); height: max(28px, 6cqw); padding: 0; border: 0; background: none; box-shadow: none; touch-action: none }
.socket:hover { background: #fff2 }
.socket.fits { border: 2px solid var(--primary); box-shadow: 0 0 10px var(--primary); animation: beckon 0.6s infinite alternate }

.prompt {
  position: absolute;
  inset: 8px 0 auto;
  display: flex;
  align-items: center;
  gap: 8px;
  width: fit-content;
  margin-inline: auto;
  padding: 4px 6px 4px 14px;
  border-radius: 10px;
  background: #161214f0;
  font-size: 14px;
}

@container (width < 540px) {
  .tag :global(svg) { display: none }
}

@keyframes beckon { to { opacity: 0.45 } }

/* These are seen against the picture, which keeps its own colors. */
@media (forced-colors: active) {
  .placed button { forced-color-adjust: none }
}
