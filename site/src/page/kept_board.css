form { display: flex; gap: 6px; width: 240px; }
input { flex: 1; min-width: 0; background-color: var(--raised); }
.none { align-self: center; }

.kept { display: grid; grid-template-columns: repeat(auto-fill, minmax(245px, 1fr)); align-content: start; gap: 6px; margin: 0; padding: 0; overflow-y: auto; list-style: none; }
li { display: grid; grid-template-columns: minmax(0, 1fr) auto; align-items: center; gap: 0 6px; margin: 0; padding: 3px 6px 7px 10px; border: 1px solid transparent; border-radius: 8px; background: var(--raised); }
li button { justify-self: end; font-size: 12.5px; white-space: nowrap; }
.title { overflow-wrap: anywhere; line-height: 1.2; }

.in-force { border-color: var(--cream); }
.in-force .link { color: var(--cream); text-decoration: none; cursor: default; }
