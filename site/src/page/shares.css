.shares { display: inline-flex; gap: 2px; }
b { min-width: 16px; border-radius: 3px; font-size: 11px; line-height: 16px; text-align: center; color: var(--panel); background: var(--line); }
