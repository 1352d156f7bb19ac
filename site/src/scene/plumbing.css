/* A tile's tubes are pale, except where the route runs through them. */
.laid { --bore: #edf3f4; --wall: #6f8ea6 }
.route { fill: none; stroke: #2a3457; stroke-width: 22.5; stroke-linejoin: round }

.cap { stroke: var(--brass); stroke-width: 8; stroke-linecap: round }
.door { font: bold 11px var(--font-typed); fill: var(--ink); opacity: 0.65 }
.drum { fill: #2a3457; stroke: #b9812a; stroke-width: 5 }
.hatch { fill: #cfe6ee; fill-opacity: 0.92; stroke: var(--brass); stroke-width: 4 }

.strand { fill: none; stroke-width: 3.4; stroke-linejoin: round; stroke-linecap: round }
.tomato { stroke: var(--tomato) }
.cheese { stroke: var(--cheese) }
.pickle { stroke: var(--pickle) }
.toast { stroke: var(--toast) }
