.guide { display: grid; gap: 0.5rem; font-size: 0.88rem }
.guide h2, p, li, details { margin: 0 }
.crew { display: flex; flex-wrap: wrap; gap: 0.3rem; margin: 0; padding: 0; list-style: none }
.crew li { display: flex; align-items: center; gap: 0.3rem; padding: 0.1rem 0.5rem; border-radius: 7px; background: var(--sailor-tint); color: var(--sailor-ink); font-size: 0.78rem }
details { padding: 0; border: 0 }
summary { padding: 0.2rem 0 }
.tips { display: grid; gap: 0.25rem; margin: 0.3rem 0 0.6rem; padding-left: 1.1rem }

/* In one column, the remarks belong next to the grids. */
@container (width < 56.75rem) { .guide { order: 1 } }
