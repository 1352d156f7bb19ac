.slice { stroke: var(--ink); stroke-width: 1.3; stroke-linejoin: round; stroke-linecap: round }

.tomato { fill: var(--tomato) }
.cheese { fill: var(--cheese) }
.pickle { fill: var(--pickle) }
.toast { fill: var(--toast) }

.pulp { fill: none; stroke: #ffb08a; stroke-width: 3; stroke-dasharray: 5 6.4 }
.holes { stroke: #e79c14; stroke-width: 3 }
.seeds { stroke: #e2f5b5; stroke-width: 2 }
.scorch { stroke: #d9ac74; stroke-width: 2 }
