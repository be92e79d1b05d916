.multicore { fill: none; stroke: #08090b; stroke-width: 14 }
.box { fill: #2f3641; stroke: #4a5463 }
.rim { fill: #0d1014; stroke: #aab3bf; stroke-width: 2.5 }
.pins { stroke: #6b7480; stroke-width: 4; stroke-linecap: round }
.print, .socket-name { fill: #e8edf3; font-size: 13px; font-weight: 700; text-anchor: middle }
.print { fill: #a3aebb; font-size: 11px }

.cable, .cable-edge { fill: none; stroke: var(--color); stroke-width: 3; stroke-linecap: round }
.cable-edge { stroke: #000a; stroke-width: 6 }
.plug { fill: #14161a; stroke: var(--color); stroke-width: 8 }
.is-moving { opacity: 0.35 }

@media (width < 560px) {
  .socket-name { font-size: 18px }
}
