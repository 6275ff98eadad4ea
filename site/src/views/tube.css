.shadow { fill: #000; opacity: 0.35; filter: blur(5px); }
.ramp { fill: #55130c; opacity: 0.45; }
.window { fill: #160806; }

.ruler line { stroke: var(--chalk-dim); opacity: 0.6; }
.ruler text { fill: var(--chalk-dim); font-size: 12px; text-anchor: middle; }
