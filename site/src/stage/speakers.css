.cabinet { fill: #191b20; stroke: #3b414b; stroke-width: 2; stroke-linejoin: round }
.cone { fill: #0a0b0d; stroke: #3b414b; stroke-width: 2 }
.dome { fill: var(--color) }
.wave { fill: none; stroke: var(--color); stroke-width: 1.5; animation: spread 1.2s ease-out infinite }

[data-activity="silent"] .dome { fill: #2b3038 }
[data-activity="silent"] .wave { display: none }
[data-activity="ringing"] :is(.cabinet, .wave) { stroke: #ffc247; stroke-width: 3 }
[data-activity="howling"] .cabinet { fill: #8f1d17; stroke: #ff4d42; filter: drop-shadow(0 0 12px #ff4d42) }
[data-activity="howling"] .wave { --reach: 8; stroke: #ff4d42; animation-duration: 0.8s }

.bang { animation: burst 0.25s ease-out }
.bang path { fill: #fff3c4; stroke: #ff4d42; stroke-width: 3; stroke-linejoin: round }
.bang text { fill: #8f1d17; font-size: 17px; font-weight: 900; text-anchor: middle }

@keyframes burst { from { scale: 1.7 } }
@keyframes spread { to { scale: var(--reach, 2.1); opacity: 0 } }
