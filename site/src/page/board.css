.board {
  grid-area: board;
  position: relative;
  display: grid;
  grid-template: minmax(0, 1fr) / 240px minmax(0, 1fr);
  gap: 20px;
  height: 156px;
  padding: 12px 44px 10px 16px;
  border-top: 1px solid var(--rule);
}

.board :global(.lead) { display: flex; flex-direction: column; align-items: start; gap: 6px; }
.board :global(h2) { font-size: 18px; line-height: 1.2; color: var(--cream); }
.board :global(p), .board :global(small) { font-size: 12.5px; line-height: 1.35; color: var(--faint); }
.board :global(.crowded) { color: var(--crowded); }

/* A trial's results need more room than the other boards. */
.board.tall { grid-template: auto minmax(0, 1fr) / minmax(0, 1fr); gap: 10px; height: auto; min-height: 156px; max-height: 54dvh; padding-right: 16px; }

.close { position: absolute; top: 6px; right: 6px; }

.hints { display: grid; grid-template-columns: repeat(auto-fit, minmax(130px, 1fr)); gap: 10px; margin: 0 -28px 0 0; padding: 0; list-style: none; }
.hints li { display: grid; align-content: center; margin: 0; padding: 8px 14px; border-radius: 8px; line-height: 1.35; color: var(--faint); background: var(--raised); }
.hints b { color: var(--cream); }

/* Beside the panels, there's no room here for two columns. */
@media (min-width: 861px) and (max-width: 1240px) {
  .board { grid-template: auto minmax(0, 1fr) / minmax(0, 1fr); gap: 10px; height: 240px; padding-right: 16px; }
  .board :global(.lead) { flex-flow: row wrap; align-items: center; column-gap: 14px; padding-right: 28px; }
  .hints { margin: 0; }
}

@media (max-width: 860px) {
  .board { grid-template: auto / minmax(0, 1fr); gap: 10px; height: auto; padding-right: 16px; }
  .board.tall { max-height: none; }
  .hints { margin: 0; }
}
