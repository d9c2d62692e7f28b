.landfall { display: grid; gap: 0.45rem; border-color: var(--success-mark); font-size: 0.9rem }
.landfall h2, p, li { margin: 0 }
ul { display: grid; gap: 0.3rem; margin: 0; padding: 0; list-style: none }
li { display: flex; align-items: center; gap: 0.6rem }
b { min-width: 1.5rem; font-size: 1.1rem; text-align: end }
footer { display: flex; flex-wrap: wrap; justify-content: end; gap: 0.5rem }
