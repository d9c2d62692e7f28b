.deck {
  --height: min(15rem, 31vw);
  scroll-margin-top: 6rem;
  position: relative;
  display: flex;
  justify-content: center;
  overflow: hidden;
  background: linear-gradient(var(--zenith), var(--horizon) 85%);
}

[data-day=monday] { --zenith: #9fcbe3; --horizon: #fdf0d2; --sun: #fff6cf; --sun-at: 110px 205px; --sea: #3d86a3 }
[data-day=tuesday] { --zenith: #74bce8; --horizon: #dff3f7; --sun: #fffbe0; --sun-at: 905px 34px; --sea: #2a80ad }
[data-day=wednesday] { --zenith: #a9a5d6; --horizon: #ffcfa3; --sun: #ffe9b8; --sun-at: 1345px 190px; --sea: #4c7099 }

svg { flex: none; width: calc(5 * var(--height)); max-width: none; height: var(--height); overflow: visible }

.sun { fill: var(--sun); translate: var(--sun-at); transition: translate 0.9s ease-in-out }
.cloud { fill: #fff; opacity: 0.6 }
.far-sea { fill: color-mix(in srgb, var(--sea) 65%, var(--horizon)); animation: swell 9s linear infinite }
.near-sea { fill: var(--sea); animation: swell 4s linear infinite }
.afloat { animation: bob 3.5s ease-in-out infinite alternate }

.flier { fill: #33465c; animation: circle 14s ease-in-out infinite }
.flier path { animation: flap 0.3s ease-in-out infinite alternate }

.glow { stroke: #ffcf33; stroke-width: 5; stroke-linecap: round }
.ashore .glow { display: none }
.lander { animation: land 0.7s cubic-bezier(0.2, 0.6, 0.3, 1) backwards, peck 9s infinite }

.ashore .lander { animation: hop 1.6s ease-in-out 4 }
.cheer { position: absolute; top: 0.2rem; right: max(1rem, 50vw - 39rem); margin: 0; color: var(--hull); font: italic 700 clamp(1.2rem, 3vw, 2.3rem)/1.2 var(--font-heading) }

@keyframes hop { 0%, 30%, 100% { translate: 0 0 } 15% { translate: 0 -12px } }
@keyframes swell { to { translate: -100px 0 } }
@keyframes bob { to { translate: 0 3px } }
@keyframes circle { 25% { translate: 45px -8px } 50% { translate: 90px 2px } 75% { translate: 40px 9px } }
@keyframes flap { to { scale: 1 -0.5 } }
@keyframes land { from { translate: -70px -110px; opacity: 0 } 25% { opacity: 1 } }
@keyframes peck { 0%, 5%, 100% { rotate: 0deg } 2% { rotate: 22deg } }

.days { position: absolute; top: 0.5rem; left: max(1rem, 50vw - 39rem); display: flex; gap: 0.25rem }
.days button { padding: 0.15rem 0.6rem; border-radius: 1rem; background: #ffffff8c; color: var(--hull); font-size: 0.78rem; cursor: pointer }
.days button[aria-pressed=true] { background: var(--hull); color: #f5efe0 }

@media (width < 76rem) { .deck { padding-top: 1.4rem } }
