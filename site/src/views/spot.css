/* With no other class, a spot is a missing total. */
.spot {
  container-type: inline-size;
  position: relative;
  display: grid;
  place-items: center;
  width: 100%;
  height: calc(var(--tile-height) - 4px);
  min-height: 0;
  padding: 0;
  border: 1px solid transparent;
  border-radius: 7px;
  background: color-mix(in srgb, var(--rule) 28%, transparent);
  cursor: pointer;
  transition: background-color 0.15s, box-shadow 0.15s;
}

.count { border-color: var(--edge); background: var(--tile-color) }
.tallied { background: var(--sailor-tint); color: var(--sailor-ink) }
.spot:hover { border-color: var(--foreground) }

.figure { font: 700 1.1rem/1 var(--font-sans); font-variant-numeric: tabular-nums }
.entry { color: var(--ink); font-size: 1.35rem }
.jotting { color: var(--ink); font-style: italic; font-weight: 400 }
.added-up { color: var(--muted-foreground); font-size: 0.9rem; font-weight: 400 }
.notes { display: flex; flex-wrap: wrap; justify-content: center; gap: 0 0.3em; color: var(--muted-foreground); font-size: 0.78rem; line-height: 1.1 }
.crowded { font-size: 0.6rem }
.badge-icon { position: absolute; top: 2px; left: 2px; display: flex; font-size: 0.6rem; opacity: 0.75 }
.letter { position: absolute; top: 0; left: 0; padding: 1px 4px; border-radius: 6px 0; background: var(--hint); color: var(--paper); font-size: 0.72rem; font-weight: 700; line-height: 1.2 }
.small-letter { position: absolute; top: 0; right: 0; min-width: 1.15em; padding: 0 3px 1px; border-radius: 0 6px; background: var(--slate); color: var(--paper); font-size: 0.72rem; font-weight: 700; line-height: 1.1 }
.remainder { position: absolute; right: 3px; bottom: 2px; display: flex; font-size: 0.66rem; font-weight: 600; line-height: 1 }
.remainder :global(svg) { stroke-width: 3.5 }

/* The letters have the top of a tile, and its notes have two small rows under them. */
.lettered .notes { align-self: end; gap: 0 0.25em; font-size: 0.66rem; line-height: 1 }
.lettered .crowded { font-size: 0.6rem }

.broken { background: var(--destructive-fill); color: var(--destructive-foreground) }
.lit { background: var(--lit) }
.fewer { border-radius: 1rem; background: var(--fewer) }
.cited { box-shadow: 0 0 0 2.5px var(--hint) }
.selected, .selected:focus-visible { outline: 2.5px solid var(--ring); outline-offset: 0 }

@container (width < 2.6rem) {
  .figure { font-size: 0.92rem }
  .entry { font-size: 1.2rem }
  .badge-icon { top: 1px; left: 1px; font-size: 0.52rem }
  .remainder { right: 2px; bottom: 1px; font-size: 0.58rem }
  .notes { font-size: 0.62rem }
  .crowded { font-size: 0.5rem }
  .lettered .letter, .small-letter { padding: 0 2px 1px; font-size: 0.62rem; line-height: 1.1 }
  .lettered .notes { font-size: 0.6rem }
  .lettered .crowded { gap: 0 0.2em; font-size: 0.5rem }
}
