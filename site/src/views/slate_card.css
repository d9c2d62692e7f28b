.slate { font-size: 0.88rem; outline: 0 }
fieldset { display: grid; gap: 0.4rem; min-width: 0; margin: 0; padding: 0; border: 0 }
header { display: flex; align-items: center; justify-content: space-between; gap: 0.5rem; margin: -0.25rem -0.5rem -0.25rem 0 }
.slate h2, p { margin: 0 }
h3 { margin: 0 0 0.15rem; color: var(--muted-foreground); font: 600 0.88rem var(--font-sans) }
.chosen h3 { color: var(--slate) }

.danger { font-weight: 600 }
ul { display: flex; flex-wrap: wrap; gap: 0.25rem; margin: 0; padding: 0; list-style: none }
li { margin: 0; padding: 0.15rem 0.55rem; border-radius: 7px; background: color-mix(in srgb, var(--slate) 14%, transparent) }
b { color: var(--slate) }
.offer { display: flex; flex-basis: 100%; align-items: center; gap: 0.6rem; padding-inline-end: 0.15rem }
.limits { white-space: nowrap }
small { flex: 1; line-height: 1.2 }
.offer button { flex: none; background: var(--slate); color: var(--paper) }
