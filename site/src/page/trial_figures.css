div :global(tr) { --row-background: var(--panel); }
div :global(th) { background: var(--raised); }
.figures { flex: 1 1 400px; min-width: 0; }
.changes { flex: 1 1 230px; min-width: 0; }
div :global(th), div :global(td) { height: auto; padding: 2px 6px; font-size: 13px; }

/* Only the plans' names can be long. */
.figures :global(th:nth-child(2)), .figures :global(th:nth-child(3)) { white-space: normal; overflow-wrap: anywhere; }
.figures :global(td:first-child) { white-space: normal; }
