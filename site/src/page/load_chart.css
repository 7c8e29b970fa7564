.chart { display: grid; flex: 1 1 760px; grid-template-columns: minmax(0, 1fr); gap: 4px; min-width: 0; }
header { display: flex; flex-wrap: wrap; align-items: center; gap: 4px 14px; }
select { max-width: 100%; }

.hours { overflow-x: auto; scroll-padding: 0 60px 0 160px; }
table { width: 100%; border-collapse: separate; border-spacing: 1px; }
th, td { height: 20px; padding: 0; border: 0; font-size: 11px; text-align: center; white-space: nowrap; }
th { font-weight: 400; color: var(--faint); background: var(--panel); }
th:first-child { position: sticky; left: 0; width: 100px; padding-right: 6px; font-size: 12px; text-align: left; }
th.midnight { box-shadow: -1px 0 var(--faint); }
td { min-width: 24px; border-radius: 2px; }

.no-bus { color: var(--faint); background: repeating-linear-gradient(135deg, var(--rule) 0 1px, transparent 1px 5px); }
.unused { color: var(--faint); background: var(--raised); }
.quiet { color: var(--cream); background: #2c4468; }
.busy { color: var(--panel); background: #86aedb; }
.tight { color: var(--panel); background: #f2c14e; }
.packed { font-weight: 700; color: var(--panel); background: var(--crowded); }

.picked th { font-weight: 700; color: var(--cream); }
#worst-hour { outline: 2px solid #fff; }
