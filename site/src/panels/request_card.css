.request {
  grid-area: request;
  display: grid;
  grid-template-columns: auto minmax(0, 1fr) clamp(280px, 40vw - 210px, 380px) auto;
  align-items: center;
  gap: 8px 16px;
  min-height: 108px;
  padding: 8px 14px;
  border-radius: 14px;
  background: var(--panel);
}

.portrait { width: 76px; border-radius: 50%; background: #8a4a55 }
.asker { color: var(--primary); font-size: 12px; font-weight: 700; letter-spacing: 0.04em }
h2 { margin-block: 0 6px; font-size: 22px; font-weight: 400; line-height: 1.2; letter-spacing: 0; text-wrap: wrap }
.afresh { margin-block: 0 6px; color: #d6cdc6; font-size: 12.5px }

.checklist { display: flex; flex-wrap: wrap; gap: 4px; margin: 0; padding: 0; list-style: none; font-size: 12.5px }
.checklist li { display: flex; align-items: center; gap: 4px; margin: 0; padding: 1px 9px 1px 6px; border-radius: 12px }
.checklist span { display: flex }
.to-do { background: #f2b13426; color: #ffd98c }
.done { background: #6fe08f17; color: var(--good) }

.answer { align-self: stretch; display: grid; place-content: center; gap: 2px; padding: 4px 12px; border-radius: 10px; background: #ffffff08; font-size: 13.5px; line-height: 1.3 }
.hint { color: #d6cdc6 }
.verdict-accepted .answer { background: #6fe08f1f }
.verdict-accepted strong { color: var(--good) }
.verdict-refused .answer { background: #ff7a701f }
.verdict-refused strong { color: var(--bad) }

.buttons { display: flex; flex-wrap: wrap; justify-content: space-around; gap: 6px 0; width: 190px }
.buttons .primary { width: 100%; min-height: 42px; font-size: 16px; font-weight: 700 }

@media (width < 1240px) {
  .request { grid-template-columns: auto minmax(0, 1fr) auto }
  .wanted, .answer { grid-column: span 2 }
}

@media (width < 760px) {
  .portrait { width: 48px; align-self: start }
  h2 { font-size: 18px }
  .wanted { display: contents }
  .wanted > div { grid-column: span 2 }
  .checklist, .answer, .buttons { grid-column: 1 / -1 }
  .buttons { flex-wrap: nowrap; width: auto }
  .buttons .primary { flex: 1 }
}
