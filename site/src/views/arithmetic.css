.working { padding: 0.35rem 0.7rem; border-radius: 8px; background: var(--tile-color) }
.line { display: flex; align-items: center; gap: 0.7rem; padding: 0.2rem 0; line-height: 1.25 }
.words { flex: 1 }
small { color: var(--muted-foreground) }
.amount { min-width: 2rem; font-size: 1rem; font-variant-numeric: tabular-nums; text-align: end }
.foot { margin-top: 0.15rem; padding-top: 0.35rem; border-top: 1.5px solid var(--foreground) }
.unknowns { color: var(--hint); font-size: 1rem }
.conclusion { margin: 0; font: italic 1rem var(--font-heading); text-align: end }

/* The figures line up whether or not a line has a button to remove it. */
.removable { padding-inline-end: 0.2rem; outline: 0 }
.removable .line { gap: 0.45rem }
.removable .amount:last-child { margin-inline-end: 2.2rem }
.removable :global(button) { flex: none; width: 1.75rem; min-width: 0; height: 1.75rem; min-height: 0 }
.removable .foot { color: var(--slate); font-size: 1rem }
