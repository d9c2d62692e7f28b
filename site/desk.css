/* The desk is the caption, the keypad and the slate's bar. It stays in view over the page, and every
   figure for the room that it takes is in this file.

   It grows taller at three widths. Each is set in a view's own style sheet too, and the two must match:

     main under 62rem     The caption gets a row of its own (src/views/caption.css).
     main under 38rem     The keys take two rows (src/views/controls.css).
     window under 46rem   The bar stacks up, and has the first offer (src/views/slate_bar.css).

   A rule here that goes by the window has 64rem for main's 62rem, since main is padded by 1rem on
   each side. These are the most that the desk measures on Gale 1, with a foot of 28 letters and an
   offer. After adding a key or a row, measure again, and keep the figures below ahead of them.
   src/room.tests and src/short_window.tests check that nothing ends up covered.

     window               the bar   the desk   the desk with a refusal, and one grid
     64rem or more        4rem      7.6rem     27.2rem
     under 64rem          6.3rem    12.7rem    32.2rem
     under 46rem          8.2rem    16.8rem    36.5rem
     the same, by touch   9.3rem    18.5rem    38.1rem */
main {
  --desk-gap: 0.3rem;
  --key-height: 2.5rem;
}

/* The keypad stays in reach while a small screen scrolls through the grids. Past those it slides off
   the top by all that's above the slate's bar, and leaves the bar there for the comparisons. */
.desk {
  --first-row: calc(var(--key-height) + 2 * var(--desk-gap));
  --caption-row: 0rem;
  --second-key-row: 0rem;
  position: sticky;
  top: calc(-1 * (var(--first-row) + var(--caption-row) + var(--second-key-row)));
  bottom: 0;
  z-index: 1;
  display: flex;
  flex-wrap: wrap;
  align-items: center;
  justify-content: center;
  gap: var(--desk-gap) 1rem;
  padding: var(--desk-gap) 0;
  background: var(--desk);
}

/* These are a little less than the rows add, so that the top of the bar is never cut off. */
@container (width < 62rem) { .desk { --caption-row: 2.7rem } }
@container (width < 38rem) { .desk { --second-key-row: 2.4rem } }

/* A spot that's scrolled to has to clear the whole desk below it, and a panel the bar above it. */
.spot { scroll-margin-bottom: var(--clear-of-desk) }
.panels :is(.panel, button, summary) { scroll-margin-top: var(--clear-of-bar) }

main { --clear-of-desk: 9rem; --clear-of-bar: 8rem }
@media (width < 64rem) { main { --clear-of-desk: 15rem } }
@media (width < 46rem) { main { --clear-of-desk: 17rem; --clear-of-bar: 10rem } }
@media (width < 46rem) and (pointer: coarse) { main { --clear-of-desk: 20rem } }

/* A window that's too short for the desk and one grid together lets the desk scroll away. */
@media (height < 29rem), ((width < 64rem) and (height < 34rem)), ((width < 46rem) and (height < 39rem)) {
  .desk { position: static }
  .spot, .panels :is(.panel, button, summary) { scroll-margin: 0.5rem }
}

/* Where each panel scrolls by itself (style.css), the bar is never over one. */
@media screen and (width >= 73rem) and (height >= 42rem) { main { --clear-of-bar: 0.5rem } }
