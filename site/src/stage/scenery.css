.stand, .arm { fill: none; stroke-linecap: round; stroke-linejoin: round }
.stand { stroke: #9aa3ae; stroke-width: 2.5 }
.arm { stroke-width: 8 }
.band-name { fill: #6e2030; font: italic 700 11px var(--font-heading); text-anchor: middle }

.nod { animation: bob 0.6s ease-in-out infinite alternate }
.strum { animation: bob 0.3s ease-in-out infinite alternate }
.sway { animation: sway 1.2s ease-in-out infinite alternate }

@keyframes bob { to { translate: 0 2px } }
@keyframes sway { from { rotate: -4deg } to { rotate: 4deg } }
