.board {
  --label: 3.4rem;
  --grid-gap: 0.75rem;
  --grid-padding: 0.5rem;
  --trim: calc(var(--label) + 2 * var(--grid-padding) + var(--grid-gap) + 2px);
  --across: var(--grids);
  --tile: min(4rem, (100cqw / var(--across) - var(--trim)) / var(--columns));
  --tile-height: min(var(--tile), 2.75rem);
  --pitch: calc(var(--columns) * var(--tile) + var(--trim));
  display: flex;
  flex-wrap: wrap;
  justify-content: center;
  gap: var(--grid-gap);
  overflow-x: clip;
}

.grid {
  width: auto;
  margin: 0;
  padding: 0 var(--grid-padding) var(--grid-padding);
  border: 1px solid var(--rule);
  border-top: 0;
  border-radius: 0 0 12px 12px;
  border-collapse: separate;
  border-spacing: 0;
  background: var(--paper);
}

caption {
  caption-side: top;
  padding: 0.4rem 0 0.15rem;
  border: 1px solid var(--rule);
  border-bottom: 0;
  border-radius: 12px 12px 0 0;
  background: var(--paper);
  color: var(--foreground);
  font: 600 1.05rem var(--font-heading);
}

caption div { display: flex; align-items: center; justify-content: center; gap: 0.4rem; height: 1.4rem }
.sums, .sums caption { background: none; border-style: dashed }

.grid tr, .grid th, .grid td { height: auto; padding: 0; border: 0; background: none; vertical-align: middle }

th div {
  display: flex;
  flex-direction: column;
  align-items: center;
  justify-content: center;
  gap: 1px;
  color: var(--muted-foreground);
  font-size: 0.68rem;
  font-weight: 500;
  line-height: 1.1;
}

th :global(svg) { font-size: 0.9rem }
th[scope=row] div { width: var(--label) }
th[scope=col] div { justify-content: end; width: var(--tile); height: 2.1rem; padding-bottom: 2px }

.grid tbody td { width: var(--tile); height: var(--tile-height); padding: 2px; animation: regroup 0.55s cubic-bezier(0.5, 0, 0.15, 1) }

@keyframes regroup {
  from {
    translate: calc(var(--grids-away) * var(--pitch) + var(--columns-away) * var(--tile))
      calc(var(--rows-away) * var(--tile-height));
  }
}

@container (width < 70rem) { .board { --across: min(var(--grids), 4) } }
@container (width < 58rem) { .board { --across: 3 } .square { --across: 2 } }
@container (width < 44rem) { .board { --across: 2 } }

.species-key { display: none; flex-wrap: wrap; justify-content: center; gap: 0.1rem 0.7rem; margin: 0 0 0.4rem; padding: 0; font-size: 0.78rem }
.species-key li { display: flex; align-items: center; gap: 0.2rem; margin: 0 }

/* A phone has room for two grids abreast only if the pictures stand in for their names, so it gets a key. */
@container (width < 30rem) {
  .species-key { display: flex }
  .board { --label: 1.75rem; --grid-gap: 0.25rem; --grid-padding: 0.15rem; --tile-height: 2.4rem }
  th div { font-size: 0.58rem }
  th[scope=row] :global(svg + span) { font-size: 0 }
  .grid tbody td { padding: 1.5px }
}
