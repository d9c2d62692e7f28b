.footprint { flex: none; fill: color-mix(in srgb, var(--rule) 60%, transparent) }
.added { fill: var(--added) }
.subtracted { fill: var(--subtracted) }
