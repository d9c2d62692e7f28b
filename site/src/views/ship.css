.hull { fill: #1d3348 }
.sheer { fill: none; stroke: #f5efe0; stroke-width: 2 }
.name { fill: #f5efe0; font: 700 11px var(--font-sans); letter-spacing: 2px; text-anchor: end }
.rail { stroke: #6b7c8d; stroke-width: 1.5 }
.stanchions { stroke: #6b7c8d; stroke-width: 12; stroke-dasharray: 2 22 }

.house { fill: #faf6ea }
.funnel { fill: #c9553d }
.dark { fill: #27405a }
.trim { fill: none; stroke: #a9b2b8; stroke-width: 3; stroke-linecap: round }
.porthole { fill: #6f9db8; stroke: #a9b2b8; stroke-width: 1.5 }
.lifebuoy { fill: none; stroke: #e2603f; stroke-width: 4.5; stroke-dasharray: 9 2.8 }

.wire { fill: none; stroke: #3d4d5e; stroke-width: 1.5 }
.mast { stroke: #3d4d5e; stroke-width: 5; stroke-linecap: round }

/* The containers are pale, so that every species stands out against them. */
.paint-0 { fill: #d9998a }
.paint-1 { fill: #97bfb2 }
.paint-2 { fill: #b3b0cf }
.paint-3 { fill: #d8cdb4 }
.ribs { stroke: #1d3348; stroke-opacity: 0.09; stroke-width: 25; stroke-dasharray: 3 6 }
.ledge { stroke: #3d4d5e; stroke-width: 2.5; stroke-linecap: round }

.steel, .lattice { fill: none; stroke: #c9553d; stroke-linecap: round; stroke-linejoin: round }
.steel { stroke-width: 3.5 }
.lattice { stroke-width: 1.8 }
.beam { stroke: #8a6a48; stroke-width: 4.5; stroke-linecap: round }

.island { animation: come-in 2.5s ease-out }
.far-hill { fill: #9dc3a2 }
.hill { fill: #6aa572 }
.tree { fill: #35714f }
.lamp { fill: #ffd84a }

@keyframes come-in { from { translate: 420px 0; opacity: 0 } }
