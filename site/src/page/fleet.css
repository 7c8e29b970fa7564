.fleet { display: flex; flex: 1; flex-direction: column; gap: 8px; padding-top: 12px; border-top: 1px solid var(--rule); }
header, footer { display: flex; align-items: center; justify-content: space-between; gap: 6px; }
footer { flex-wrap: wrap; position: sticky; bottom: -16px; margin: auto 0 -16px; padding: 6px 0 12px; background: var(--panel); }
footer p { width: 100%; line-height: 1.2; overflow-wrap: anywhere; }
.draw, .boards button { flex: 1; }
.boards { display: flex; gap: 6px; width: 100%; }
h2 { font: 600 16px var(--font-sans); }
label { display: flex; align-items: center; gap: 6px; font-size: 12px; color: var(--faint); white-space: nowrap; }
small, p { font-size: 12px; color: var(--faint); }

.pips { display: flex; gap: 1.5px; }
.pips i { flex: 1; height: 13px; border-radius: 2px; background: var(--line); }

ul { margin: 0 -6px; padding: 0; list-style: none; }
li { display: grid; grid-template-columns: 104px 1fr auto auto; align-items: center; gap: 6px; margin: 0; padding: 3px 6px; border-radius: 6px; }

/* A button that takes the focus is scrolled clear of the footer. */
li button { scroll-margin-bottom: 136px; }

li:has(.name:hover), li:has(.name[aria-pressed="true"]) { background: var(--raised); }

.name { display: grid; justify-content: start; gap: 0; border-radius: 0; padding-left: 9px; border-left: 4px solid var(--line); line-height: 1.2; text-align: left; white-space: nowrap; }

.use { display: grid; gap: 1px; line-height: 1.1; white-space: nowrap; }
.use em { font-style: normal; font-weight: 600; color: var(--cream); }
.load { font-size: 11px; }
.gauge { height: 5px; overflow: hidden; border-radius: 4px; background: var(--rule); }
.gauge i { display: block; height: 100%; background: var(--line); }

.stepper { display: flex; align-items: center; }
.stepper b { width: 26px; font-size: 15px; text-align: center; }
.stepper button, .lock { width: 28px; min-height: 28px; padding: 0; }
.stepper button { border-color: var(--rule); background: var(--raised); }

.lock { color: var(--faint); }
.lock[aria-pressed="true"] { color: var(--panel); background: var(--line); }

@media (min-width: 861px) and (max-height: 900px) {
  .fleet { gap: 5px; padding-top: 6px; }
  footer { gap: 4px 6px; padding: 4px 0 8px; }
  li { padding-block: 1px; }

  /* A touch screen would make these taller. */
  header select, footer button { height: 30px; min-height: 0; }
}
