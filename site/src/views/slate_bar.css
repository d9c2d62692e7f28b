.slate-bar {
  display: grid;
  flex-basis: 100%;
  grid-template-columns: minmax(0, 1fr) auto auto auto;
  align-items: start;
  gap: 0 0.3rem;
  padding: 0.2rem 0.3rem 0.2rem 0.7rem;
  border: 1px solid var(--rule);
  border-radius: 12px;
  background: var(--paper);
  font-size: 0.88rem;
  line-height: 1.3;
}

p { display: flex; margin: 0 }
b { color: var(--slate) }
.name { flex: none; min-width: 6rem; color: var(--muted-foreground) }
.chosen .name { color: var(--foreground); font-weight: 600 }
.outcome { outline: 0 }
.first-finding { display: none }
.refusal { grid-column: 1 / -1; font-weight: 600 }
.segmented [aria-pressed=true] { background: var(--slate); color: var(--paper) }
.sign { height: 2.25rem; border: 1px solid var(--edge); background: var(--tile-color); touch-action: manipulation }
.sign:enabled:hover { background: var(--lit) }

/* A phone only has room for the foot of the sum that's being filled. The first offer goes
   beside a short one, so that it takes little from the grids. The bar is still taller, which desk.css
   allows for at the same width. */
@media (width < 46rem) {
  .slate-bar { grid-template-columns: auto 1fr 1fr; padding: 0.25rem; text-align: center }
  .outcome { display: flex; flex-wrap: wrap; grid-column: 1 / -1; align-items: center; gap: 0 0.6rem; padding-bottom: 0.2rem }
  .feet { flex: auto }
  .first-finding:not(:empty) { display: block; flex: 4 1 14rem; font-size: 0.78rem }
  .first-finding :global(small) { font-size: inherit; text-align: end }
  p { justify-content: center }
  p:not(.chosen), .name { display: none }
  .slate-bar button { padding-inline: 0.45rem; font-size: 0.8rem }
}
