.figures { flex: 1 1 300px; min-width: 0; }
div :global(th), div :global(td) { height: auto; padding: 2px 8px; font-size: 13px; }
div :global(th) { white-space: normal; overflow-wrap: anywhere; }
