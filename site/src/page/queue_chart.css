figure { display: flex; flex-direction: column-reverse; margin: 0; }
figcaption { margin: 0; font-size: 12px; color: var(--faint); }
svg { width: 100%; max-width: 420px; overflow: visible; }

.waiting { fill: var(--cream); }
.left-behind { fill: var(--crowded); }
.yesterday { fill: none; stroke: var(--faint); stroke-dasharray: 2 2; }
line { stroke: var(--rule); }
text { font-size: 10px; fill: var(--faint); text-anchor: middle; }
