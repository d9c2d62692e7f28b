@import "stet/look";
@import "./desk.css";

@palette { color: #17607f; gray: warm }

:root {
  --font-heading: "Iowan Old Style", "Palatino Linotype", Palatino, Georgia, serif;
  --hull: #16293b;
  --desk: light-dark(#f3ecdc, #121b25);
  --paper: light-dark(#fbf8ef, #1b2733);
  --tile-color: light-dark(#fff, #0e161e);
  --rule: light-dark(#d6cbb2, #37475a);
  --edge: light-dark(#9c917a, #64778d);
  --ink: light-dark(#1d3f9c, #a9c4ff);
  --added: light-dark(#d99a06, #f0c040);
  --subtracted: light-dark(#2f7fc4, #6db4f2);
  --fewer: light-dark(#c3e0fb, #1d4468);
  --hint: light-dark(#b02a78, #ff93cf);
  --slate: light-dark(#1c6b4a, #7fdcb0);
  --lit: light-dark(#ffeaa3, #5a4a14);
}

[data-sailor] { --sailor-ink: light-dark(#4d535c, #c5ccd6); --sailor-tint: light-dark(#e7e4dc, #313b47) }
[data-sailor=cook] { --sailor-ink: light-dark(#874409, #ffc48e); --sailor-tint: light-dark(#fbdfbf, #4b3119) }
[data-sailor=lookout] { --sailor-ink: light-dark(#0d5a72, #9bdcf0); --sailor-tint: light-dark(#cbe8f0, #15404f) }
[data-sailor=bosun] { --sailor-ink: light-dark(#563f96, #cfc0ff); --sailor-tint: light-dark(#e3dcf6, #372f5a) }
[data-sailor=captain] { --sailor-ink: light-dark(#f5efe0, #16293b); --sailor-tint: light-dark(#2c4762, #b7c8da) }

html, body { background: var(--desk) }

main {
  container-type: inline-size;
  display: grid;
  grid-template-columns: minmax(0, 1fr);
  gap: 0.7rem;
  max-width: 80rem;
  margin: 0 auto;
  padding: 0.6rem clamp(0.35rem, 1.5vw, 1rem) 2rem;
}

main [role=tabpanel] { margin: 0; padding: 0 }

/* A toast lies over the ship, since at the foot of the window it would cover the keypad. */
.toasts { --toasts-inset: 6.75rem 0.5rem auto auto }

.panels { display: grid; grid-template-columns: repeat(auto-fit, minmax(min(100%, 28rem), 1fr)); align-items: start; gap: 0.75rem }
.panel { padding: 0.75rem 1rem; border: 1px solid var(--rule); border-radius: 12px; background: var(--paper) }
.panel h2 { margin: 0 0 0.35rem; font: 600 1.15rem var(--font-heading) }

.remarks { grid-row: span 2 }

/* With the grids in one row, everything under the ship fits the window and each panel scrolls by
   itself, so that any of them can be read with the grids in view. */
@media screen and (width >= 73rem) and (height >= 42rem) {
  main { grid-template-rows: auto auto auto minmax(0, 1fr); gap: 0.4rem; max-height: 100dvh; padding-block: 0.4rem }
  .panels { grid-template: minmax(0, 1fr) / 9fr 11fr 10fr }
  .panels .panel { grid-row: auto; max-height: 100%; overflow-y: auto }
}

@media (prefers-reduced-motion: reduce) {
  *, ::before, ::after { animation: none !important; transition: none !important }
}
