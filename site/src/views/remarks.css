ul { display: grid; gap: 1px; margin: 0 -0.5rem; padding: 0; list-style: none }
li { margin: 0 }

.remark {
  display: flex;
  align-items: center;
  gap: 0.6rem;
  width: 100%;
  min-height: 2.2rem;
  padding: 0.2rem 0.5rem;
  border-radius: 7px;
  font-size: 0.88rem;
  line-height: 1.25;
  text-align: start;
  white-space: normal;
  cursor: pointer;
}

.related { background: color-mix(in srgb, var(--lit) 45%, transparent) }
.cited { box-shadow: inset 0 0 0 2px var(--hint) }
.remark:hover, .remark[aria-pressed=true] { background: var(--desk) }
.remark[aria-pressed=true] { outline: 2px solid var(--ring); outline-offset: -2px }
.author { display: flex; flex: none; align-items: center; gap: 0.3rem; width: 4.6rem; color: var(--muted-foreground); font-size: 0.75rem }
.words { flex: 1 }
.mark { display: flex; flex: none; width: 1rem; margin-inline: -0.3rem }
[data-standing=met] .words { color: var(--muted-foreground) }
[data-standing=broken] .words { color: var(--destructive); font-weight: 600 }

@container (width < 30rem) { .author { flex-direction: column; gap: 0; width: 2.6rem; font-size: 0.62rem } }

/* The look gives a pressed button words that only suit its own background, so a pressed comparison
   keeps the theme's plain colors, and gets a heavy frame. */
@media (forced-colors: active) {
  .remark[aria-pressed=true] { forced-color-adjust: auto; background: ButtonFace; color: ButtonText; outline: 4px solid Highlight; outline-offset: -3px }
}
