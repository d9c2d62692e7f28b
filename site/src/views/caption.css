.caption { display: grid; flex: 0 1 24rem; margin: 0; font-size: 0.85rem; line-height: 1.3 }
strong { font: 600 1.02rem/1.3 var(--font-heading) }
span { color: var(--muted-foreground) }

/* A row of its own makes the desk taller, which desk.css allows for at the same width. */
@container (width < 62rem) { .caption { flex-basis: 100%; text-align: center } }
@container (width < 30rem) { .caption { font-size: 0.78rem } strong { font-size: 0.92rem } }
