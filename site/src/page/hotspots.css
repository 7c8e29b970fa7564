.places { display: grid; flex: 1 1 280px; gap: 4px; min-width: 0; }
ol { margin: 0; padding: 0; list-style: none; }
li { margin: 0; }
li button { display: grid; grid-template-columns: auto minmax(0, 1fr); align-items: center; gap: 0 8px; width: 100%; padding: 1px 6px; border: 1px solid transparent; border-radius: 8px; font-size: 13px; line-height: 1.25; text-align: left; white-space: normal; }
li button:hover { background: var(--raised); }
li button[aria-pressed="true"] { border-color: var(--cream); background: var(--raised); }

.rank { display: grid; grid-row: span 2; place-content: center; width: 22px; height: 22px; border-radius: 50%; font-size: 13px; font-weight: 700; color: var(--panel); background: var(--line); }

.marks { position: absolute; z-index: 1; display: flex; gap: 2px; translate: -50% -50%; }
.marks .rank { width: 24px; height: 24px; border: 2px solid var(--panel); box-shadow: 0 0 0 1.5px #fff; }
.marks .rank[aria-pressed="true"] { z-index: 1; box-shadow: 0 0 0 4px #fff; }
.stale .rank { border-style: dashed; }
