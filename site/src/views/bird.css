[data-species=yellow] { --back: #e9c21b; --breast: #ffe13d; --cheek: #ffe13d; --cap: #f7d426; --wing: #b89b1c; --flash: #fff0a0 }
[data-species=redstart] { --back: #26232b; --breast: #f97a1f; --cheek: #26232b; --cap: #26232b; --wing: #38343f; --flash: #ff8a2b }
[data-species=cerulean] { --back: #3d9ae3; --breast: #fff; --cheek: #6fbaf2; --cap: #3d9ae3; --wing: #2469b0; --flash: #fff }
[data-species=blackpoll] { --back: #a3a59c; --breast: #f4f2ea; --cheek: #fff; --cap: #1d1c21; --wing: #5d605c; --flash: #fff }

.outline { fill: var(--back); stroke: var(--bird-edge, #27313d); stroke-width: 1.4; stroke-linejoin: round; paint-order: stroke }
.breast { fill: var(--breast) }
.cheek { fill: var(--cheek) }
.cap { fill: var(--cap) }
.wing { fill: var(--wing) }
.flash { fill: none; stroke: var(--flash); stroke-width: 1.4; stroke-linecap: round }
.legs { stroke: #5a4030; stroke-width: 1.1; stroke-linecap: round }
.beak { fill: #4a4038 }
.eye { fill: #111; stroke: #fff; stroke-width: 0.5 }

.bird-icon { width: 1.9em; height: 1.3em; flex: none; --bird-edge: light-dark(#27313d, #aab6c4) }
