.slate { font-size: 0.88rem; outline: 0 }
fieldset { display: grid; gap: 0.4rem; min-width: 0; margin: 0; padding: 0; border: 0 }
header { display: flex; align-items: center; justify-content: space-between; gap: 0.5rem; margin: -0.25rem -0.5rem -0.25rem 0 }
.slate h2, p { margin: 0 }
h3 { margin: 0 0 0.15rem; color: var(--muted-foreground); font: 600 0.88rem var(--font-sans) }
.chosen h3 { color: var(--slate) }
