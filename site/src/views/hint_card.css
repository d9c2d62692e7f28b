.hint { display: grid; gap: 0.5rem; border-color: var(--hint); font-size: 0.9rem; scroll-margin: 0.75rem }
header { display: flex; align-items: center; justify-content: space-between; gap: 0.5rem; margin: -0.25rem -0.5rem -0.25rem 0 }
.hint h2 { display: flex; align-items: center; gap: 0.5rem; margin: 0 }
.letter { padding: 0.1rem 0.45rem; border-radius: 5px; background: var(--hint); color: var(--paper); font: 700 0.95rem/1.3 var(--font-sans) }
p, li { margin: 0 }
ul { display: grid; gap: 0.4rem; margin: 0; padding: 0; list-style: none }
li { display: flex; align-items: center; gap: 0.7rem }
.primary { justify-self: end }
.verdict { font: italic 1rem var(--font-heading); text-align: end }
