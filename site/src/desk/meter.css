.meter { display: grid; justify-items: center; gap: 3px; width: 24px }
.peak { color: #8fe3a2; font-size: 11px; font-variant-numeric: tabular-nums; line-height: 14px }
.clip-lamp { width: 10px; height: 10px; border-radius: 50%; background: #45201f }
.clip-lamp.is-lit { background: #ff4d42; box-shadow: 0 0 10px 3px #ff4d42 }
.clip-lamp.is-lit ~ .peak { color: #ff8d85 }

.ladder { position: relative; width: 10px; height: 150px; background: #11161a }
.ladder::before { content: ""; position: absolute; inset: auto -4px var(--zero); height: 2px; background: #c4ccd6 }
.ladder::after { content: ""; position: absolute; inset: 0; background: repeating-linear-gradient(transparent 0 4px, #07090b 4px 5px) }

.lights { position: absolute; inset: auto 0 0; background: linear-gradient(to top, #2b8f57 105px, #62f08a 105px 135px, #ffc247 135px 145px, #ff4d42 145px) }

/* The top light holds the peak, and this shade bounces the rest in time with the music. */
.lights::after {
  content: "";
  position: absolute;
  inset: 4px 0 auto;
  height: min(30px, 50%);
  background: #11161a;
  transform-origin: top;
  scale: 1 0;
  animation: fall var(--beat, 0.6s) ease-in infinite;
}

@keyframes fall { 85% { scale: 1 1 } }

@media (forced-colors: active) {
  .clip-lamp { border: 1px solid CanvasText }
  .clip-lamp.is-lit { outline: 2px solid Highlight; outline-offset: 1px; background: Highlight }
  .ladder { outline: 1px solid CanvasText }
  .ladder::before { background: CanvasText }
  .lights { background: Highlight }
}
