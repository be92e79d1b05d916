.desk {
  --desk-print: #a3aebb;
  grid-area: desk;
  display: flex;
  border: solid #6b4429;
  border-width: 0 9px;
  border-radius: 14px;
  background: linear-gradient(#303844, #262c35);
  box-shadow: inset 0 1px #fff2, 0 10px 24px #0007;
}

.bank { display: flex; flex: auto }
.outputs { background: #0003 }

.strip {
  display: grid;
  flex: 1;
  grid-template-rows: 28px 30px minmax(50px, 1fr) 32px repeat(3, minmax(46px, 1fr)) 32px 188px 30px;
  place-items: center;
  padding: 4px 3px 6px;
  border-left: 1px solid #0006;
}

.strip-name { color: var(--color); font-size: 13px; font-weight: 700; white-space: nowrap }
.strip-name small:not(:empty) { margin-left: 4px; color: inherit; font-size: 12px }
.gain { --color: #f0645a }

.legend { flex: none; padding-inline: 7px; border: 0; font-size: 11px; font-weight: 700; white-space: nowrap }
.legend span { color: var(--color, var(--desk-print)) }

.throw { grid-area: 9 / 1; display: flex; align-items: center }
.outputs .strip { --cap: var(--color); padding-inline: 1px }
.post { grid-area: 2 / 1 }
.master-mute { grid-area: 4 / 1 }

/* A printed line leads from each row of sends to that mix's master. */
.feed { place-self: stretch; border: solid var(--color); border-width: 2px 2px 0 0; border-top-right-radius: 10px; opacity: 0.45; pointer-events: none }
.feed { margin: 22px calc(50% + 11px) 0 calc(var(--strips-before) * (-100% - 3px)) }
.feed-aux1 { --strips-before: 0; grid-area: 5 / 1 / 9 }
.feed-aux2 { --strips-before: 1; grid-area: 6 / 1 / 9 }
.feed-aux3 { --strips-before: 2; grid-area: 7 / 1 / 9 }
.feed-main { --strips-before: 3; grid-area: 8 / 1 / 9; margin-top: 15px }

.tape {
  grid-area: 10 / 1;
  justify-self: stretch;
  border-bottom: 3px solid var(--color);
  background: #efe6cf;
  color: #2a2420;
  font: italic 700 12px / 22px var(--font-heading);
  text-align: center;
}

.tape.is-blank { border-color: transparent; background: #0003; color: var(--desk-print); font-weight: 400 }

@media (width < 760px) {
  .desk { --knob-size: 36px; flex-direction: column; border-width: 0 4px }
  .legend, .feed { display: none }
  .inputs .strip { grid-template-rows: 28px 30px 58px 32px repeat(3, 56px) 32px 188px 30px; padding-inline: 1px }
  .outputs .strip { grid-template-rows: 28px 30px 0 32px repeat(4, 0) 188px 30px }
  [data-caption]::before { content: attr(data-caption); display: block; color: var(--color); font-size: 10px; text-align: center }
}
