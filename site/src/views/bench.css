svg { display: block; width: 100%; overflow: visible; user-select: none; touch-action: none; }
svg.aiming { cursor: crosshair; }
text { text-anchor: middle; }

.invitation { pointer-events: none; fill: var(--brass); font: italic 22px var(--font-heading); }
.hint { fill: var(--brass); font: italic 15px var(--font-heading); text-anchor: start; }

.hole { cursor: move; outline: none; }
.hole:focus-visible .grip { stroke: var(--chalk); stroke-dasharray: 3 3; }
.grip, .touch { fill: transparent; }
.touch { display: none; }
.opening { fill: #120d05; stroke: #fdf0bd; stroke-opacity: 0.55; stroke-width: 1.2; }
.leader { fill: none; stroke: var(--chalk-dim); opacity: 0.55; vector-effect: non-scaling-stroke; }
.note { fill: var(--chalk); font-size: 18px; font-weight: 600; }
.cents { fill: var(--chalk-dim); font-size: 13px; }
.hard-cents { fill: var(--brass); font-size: 13px; }
.row-title { fill: var(--brass); font: italic 14px var(--font-heading); text-anchor: end; }

.selected .opening { stroke: var(--air); stroke-opacity: 1; stroke-width: 3; }
.selected .leader { stroke: var(--air); opacity: 1; }
.selected .note { fill: var(--air); }

.preview { pointer-events: none; }
.preview circle { fill: #120d05; fill-opacity: 0.3; stroke: #120d05; stroke-dasharray: 4 3; }
.preview rect { fill: var(--chalk); }
.preview text { fill: var(--slate); font-size: 13px; font-weight: 600; }

@media (pointer: coarse) {
  .grip { pointer-events: none; }
  .touch { display: inline; }
}

@media (width < 40rem) {
  .invitation { font-size: 36px; }
  .note { font-size: 16px; }
  .hint { display: none; }
}
