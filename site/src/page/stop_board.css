label { display: flex; align-items: center; gap: 8px; font-size: 12.5px; color: var(--faint); }
.lead .verdict { overflow-y: auto; color: var(--cream); }

.offers { overflow-y: auto; }
ul { display: grid; gap: 0; margin: 4px 0 0; padding: 0; list-style: none; }
li { display: grid; grid-template-columns: 160px 86px 56px minmax(0, 1fr) 82px 72px; align-items: center; gap: 8px; margin: 0; white-space: nowrap; }

.service { overflow: hidden; text-overflow: ellipsis; }
.service b { color: var(--line); }
.share, .onward { font-size: 12.5px; font-weight: 600; text-align: right; }

.bar { position: relative; }
.bar span { display: block; height: 14px; border: 1px solid var(--line); border-radius: 4px; background: var(--line); }
.bar i { position: absolute; top: -2px; bottom: -2px; width: 3px; border-radius: 2px; background: var(--cream); }

.passed .bar span { border-style: dashed; background: none; }
.passed .share, .passed .onward { font-weight: 400; color: var(--faint); }

@media (max-width: 1100px) {
  li { grid-template-columns: 110px 56px minmax(0, 1fr) 82px 72px; }
  .headway { display: none; }
}

/* On a phone, a tick's figure goes under its bar. */
@media (max-width: 520px) {
  li { grid-template-columns: 110px 56px minmax(0, 1fr) 72px; row-gap: 0; }
  .tick { grid-area: 2 / 3 / auto / -1; }
}
