.toolbar { display: flex; flex-wrap: wrap; align-items: center; justify-content: space-between; gap: 0.25rem 0.5rem }
.progress { margin: 0; font-size: 0.88rem; font-weight: 600 }
.progress:not(.danger, .success) { color: var(--muted-foreground); font-weight: 400 }
.tools { display: flex; align-items: center; gap: 0.15rem }

.keypad { display: flex; gap: 0.25rem }
.keypad button { min-width: 2.5rem; height: 2.5rem; padding: 0 0.6rem; border: 1px solid var(--edge); background: var(--tile-color); touch-action: manipulation }
.keypad button:enabled:hover { background: var(--lit) }
.keypad .digit { color: var(--ink); font-size: 1.1rem; font-weight: 700 }
.pencil .digit { border-style: dashed; color: var(--muted-foreground); font-size: 0.9rem; font-style: italic; font-weight: 400 }
.keypad button[aria-pressed=true], .keypad button[aria-pressed=true]:enabled:hover { background: var(--primary); color: var(--primary-foreground) }

@container (width < 38rem) {
  .toolbar { gap: 0.25rem 0 }
  .toolbar :global([role=tablist]) { gap: 0.7rem }
  .toolbar :global([role=tab]) { font-size: 0.8rem }
  .progress { order: 1; flex-basis: 100%; font-size: 0.78rem; text-align: center }
  .tools { gap: 0 }
  .tools .icon { width: 1.9rem; min-width: 0 }
  .tools .primary { padding-inline: 0.5rem }
  .keypad { display: grid; grid-template-columns: repeat(6, 1fr); width: 100% }
  .keypad [aria-label=Erase] { grid-area: 1 / 6 }
  .keypad span { display: none }
}
