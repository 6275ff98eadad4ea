svg { display: block; width: 100%; user-select: none; }
svg.upper { --wave: #ffd98a; --period: 0.35s; }

.title { fill: var(--chalk-dim); font: italic 15px var(--font-heading); }
.bore { fill: #071716; }
.wall { fill: none; stroke: #d5a948; stroke-width: 6; }
.head { fill: #c23f28; }

.envelope { fill: var(--wave); opacity: 0.09; transition: opacity 0.15s; }
.wave { fill: none; stroke: var(--wave); stroke-opacity: 0.35; stroke-width: 2.5; vector-effect: non-scaling-stroke; }
.jet { fill: none; stroke: var(--wave); stroke-width: 2; stroke-dasharray: 5 7; stroke-linecap: round; opacity: 0; }

.blowing .envelope { opacity: 0.24; }
.blowing .wave { stroke-opacity: 1; }
.blowing .jet { opacity: 0.8; }

.stem { stroke: var(--finger); stroke-opacity: 0.35; stroke-linecap: round; vector-effect: non-scaling-stroke; }
.down .stem { stroke-opacity: 1; stroke-width: 2.5; }
.pad { fill: var(--finger); }

.tip { translate: 0 -7px; transition: translate 0.06s; }
.tip rect { fill: #ffffff14; stroke: var(--finger); stroke-opacity: 0.6; }
.tip text { fill: var(--finger); font-size: 15px; font-weight: 700; text-anchor: middle; }
.down .tip { translate: 0 0; }
.down .tip rect { fill: var(--finger); }
.down .tip text { fill: var(--slate); }

@media (prefers-reduced-motion: no-preference) {
  .blowing .wave { animation: swing var(--period, 0.7s) cubic-bezier(0.37, 0, 0.63, 1) infinite alternate; }
  .blowing .jet { animation: stream var(--period, 0.7s) linear infinite; }
}

@keyframes swing { to { transform: scaleY(-1); } }
@keyframes stream { to { stroke-dashoffset: -48; } }
