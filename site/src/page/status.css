.status-panel { display: grid; gap: 10px; }

.clock { display: flex; align-items: center; justify-content: space-between; gap: 8px; }
.clock h2 { font: 600 19px/1.2 var(--font-sans); }
.clock p { margin: 0; font-size: 12.5px; color: var(--faint); white-space: nowrap; }
.clock button { padding-inline: 8px; }

dt, small { font-size: 12px; color: var(--faint); }

.counts { display: flex; justify-content: space-between; padding: 8px 12px; border-radius: 8px; background: var(--raised); }
.counts dd { font-size: 18px; font-weight: 600; line-height: 1.2; }
.left-behind dd { color: var(--crowded); }

.scores { display: grid; gap: 2px; }
.scores div, .scores dd { display: flex; align-items: baseline; justify-content: space-between; gap: 8px; }
.scores dt { font-size: 13px; }
.scores .better { color: #7fe3a0; }
.scores .worse { color: var(--crowded); }

@media (min-width: 861px) and (max-height: 900px) {
  .status-panel { gap: 5px; }
  .counts { padding-block: 4px; }
  .scores { gap: 0; }
}
