.slate-bar {
  display: grid;
  flex-basis: 100%;
  grid-template-columns: minmax(0, 1fr) auto auto auto;
  align-items: start;
  gap: 0 0.3rem;
  padding: 0.2rem 0.3rem 0.2rem 0.7rem;
  border: 1px solid var(--rule);
  border-radius: 12px;
  background: var(--paper);
  font-size: 0.88rem;
  line-height: 1.3;
}

p { display: flex; margin: 0 }
b { color: var(--slate) }
.name { flex: none; min-width: 6rem; color: var(--muted-foreground) }
.chosen .name { color: var(--foreground); font-weight: 600 }
.refusal { grid-column: 1 / -1; font-weight: 600 }
.segmented [aria-pressed=true] { background: var(--slate); color: var(--paper) }
.sign { height: 2.25rem; border: 1px solid var(--edge); background: var(--tile-color); touch-action: manipulation }
.sign:enabled:hover { background: var(--lit) }

/* A phone only has room for the foot of the sum that's being filled. */
@media (width < 46rem) {
  .slate-bar { grid-template-columns: auto 1fr 1fr; padding: 0.25rem; text-align: center }
  .feet { grid-column: 1 / -1; padding-bottom: 0.2rem }
  p { justify-content: center }
  p:not(.chosen), .name { display: none }
  .slate-bar button { padding-inline: 0.45rem; font-size: 0.8rem }
}
