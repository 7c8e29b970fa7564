.stops { display: flex; flex-wrap: wrap; gap: 0 12px; font-size: 12.5px; }

.destinations { display: grid; grid-template-columns: repeat(5, minmax(0, 1fr)); gap: 6px; }

.destinations button { display: grid; place-content: center start; gap: 2px; padding: 4px 10px; border: 1px solid transparent; border-radius: 8px; text-align: left; background: var(--raised); }
.destinations button:hover { border-color: var(--faint); }
.destinations button[aria-pressed="true"] { border-color: var(--cream); color: var(--cream); }

@media (max-width: 1000px) {
  .destinations button { padding-inline: 5px; font-size: 13px; line-height: 1.15; }
}

@media (max-width: 860px) {
  .destinations { grid-template-columns: repeat(3, minmax(0, 1fr)); font-size: 13px; }
}
