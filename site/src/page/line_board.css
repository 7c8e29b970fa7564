.actions { display: flex; gap: 6px; margin-top: auto; }

.calls { display: grid; align-content: start; gap: 8px; overflow-y: auto; }
.chips { display: flex; flex-wrap: wrap; align-items: center; gap: 6px; padding: 2px; }
.chips button { display: flex; align-items: center; gap: 4px; padding: 3px 6px 3px 10px; border-radius: 14px; font-size: 12.5px; font-weight: 600; color: var(--panel); background: var(--line); }
.calls .donors { color: var(--cream); }
