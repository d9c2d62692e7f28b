.toolbar { display: flex; flex-wrap: wrap; align-items: center; justify-content: space-between; gap: 0.25rem 0.5rem }
.progress { margin: 0; font-size: 0.88rem; font-weight: 600 }
.progress:not(.danger, .success) { color: var(--muted-foreground); font-weight: 400 }
.tools { display: flex; align-items: center; gap: 0.15rem }

/* The keys narrow a little before they take a row of their own. */
.keypad { display: flex; flex: 1 1 36rem; gap: 0.25rem; max-width: 43rem }
.keypad button { flex: 1 1 auto; min-width: 0; height: var(--key-height); padding: 0 0.5rem; border: 1px solid var(--edge); background: var(--tile-color); touch-action: manipulation }
.keypad button:enabled:hover { background: var(--lit) }
.keypad .digit { min-width: 1.9rem; color: var(--ink); font-size: 1.1rem; font-weight: 700 }
.noting .digit { border-style: dashed; color: var(--muted-foreground); font-size: 0.9rem; font-style: italic; font-weight: 400 }
.keypad button[aria-pressed=true], .keypad button[aria-pressed=true]:enabled:hover { background: var(--primary); color: var(--primary-foreground) }

/* Fill's message has a place of its own, so that it neither covers the grids nor moves the keys. */
.filled { flex: none; align-self: center; width: 4rem; margin: 0; font-size: 0.78rem; font-weight: 600; line-height: 1.15; text-align: center }

/* Two rows of keys make the desk taller, which desk.css allows for at the same width. */
@container (width < 38rem) {
  .toolbar { gap: 0.25rem 0 }
  .toolbar :global([role=tablist]) { gap: 0.7rem }
  .toolbar :global([role=tab]) { font-size: 0.8rem }
  .progress { order: 1; flex-basis: 100%; font-size: 0.78rem; text-align: center }
  .tools { gap: 0 }
  .tools .icon { width: 1.9rem; min-width: 0 }
  .tools .primary { padding-inline: 0.5rem }
  .keypad { display: grid; grid-template-columns: repeat(6, 1fr) auto; width: 100% }
  .keypad [aria-label=Erase] { grid-area: 1 / 6 }
  .filled { grid-area: 1 / 7 }
  .keypad span { display: none }
}
