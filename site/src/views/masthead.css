.masthead {
  display: flex;
  flex-wrap: wrap;
  align-items: center;
  justify-content: center;
  gap: 0.3rem 1rem;
  padding: 0.45rem max(1rem, 50vw - 39rem);
  background: var(--hull);
  color: #f5efe0;
}

h1 { flex: 1 0 auto; margin: 0; color: inherit; font-size: 1.4rem; font-weight: 600 }

.segmented { background: #0c1a28 }
.segmented [aria-pressed=true] { background: #f5efe0; color: var(--hull) }

.voyage, label { display: flex; align-items: center; gap: 0.1rem; margin: 0 }
label { gap: 0.4rem }
input { width: 3.1rem; padding-inline: 0.2rem; border-color: #51667c; background: #0c1a28; text-align: center }

@media (width < 48rem) {
  .masthead { gap: 0.2rem; padding-inline: 0.3rem }
  h1 { flex-basis: 100%; font-size: 1.2rem; text-align: center }
}

@media (width < 34rem) {
  label span { display: none }
  input { width: 2.5rem }
  .segmented button { padding-inline: 0.45rem; font-size: 0.8rem }
  .voyage :global(button) { width: 1.6rem; min-width: 0 }
}
