.wall, .bore, .mark, .stripes { fill: none; stroke-linejoin: round }
.wall { stroke: var(--wall, #8fb4c8); stroke-width: 27 }
.bore { stroke: var(--bore, #2a3457); stroke-width: 22 }

.plate { stroke: rgb(51 38 31 / 0.55); stroke-width: 2 }
.hairpin { fill: #f7a08b }
.fork { fill: #a5d98c }
.junction { fill: #f5cd6e }
.bend { fill: #c5dde6 }
.twist { fill: #cdb0ec }
.in_tray { fill: #7fd0c6 }

.mark { stroke: var(--ink); stroke-width: 2.6; stroke-linecap: round }
.drum { fill: var(--bore, #2a3457); stroke: #b9812a; stroke-width: 5 }
.sleeve { fill: #fff; stroke: var(--ink); stroke-width: 1.5 }
.stripes { stroke: #8656c6; stroke-width: 6 }
.tray { fill: var(--paper); stroke: var(--ink); stroke-width: 1.5 }

text { font: bold 11px var(--font-typed); fill: var(--ink); text-anchor: middle }
