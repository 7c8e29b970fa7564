@import "stet/look";

@palette { color: #f2c14e; gray: cool }

:root {
  --font-size: 14px;
  --spacing: 3.5px;
  --font-heading: "Iowan Old Style", Palatino, Georgia, serif;
  --panel: #131826;
  --raised: #1d2436;
  --rule: #2b3449;
  --faint: #9aa5bd;
  --cream: #fff7e4;
  --crowded: #ff6b84;
}

body { margin: 0; background: var(--panel); }

main {
  display: grid;
  grid-template: "side map" minmax(0, 1fr) "side board" auto / 360px minmax(0, 1fr);
  height: 100dvh;
  background: var(--panel);
  font-variant-numeric: tabular-nums;
}

aside {
  grid-area: side;
  display: flex;
  flex-direction: column;
  gap: 14px;
  padding: 16px;
  overflow-y: auto;
  border-right: 1px solid var(--rule);
}

h1 { font-size: 21px; line-height: 1.2; color: var(--cream); }
h1, h2, p, dl, dd { margin: 0; }
select { width: auto; background-color: var(--raised); }

/* In a short window the panel closes up, here and in its parts, so that seven lines show. */
@media (min-width: 861px) and (max-height: 900px) {
  aside { gap: 6px; padding-top: 8px; font-size: 14px; }
}

@media (max-width: 860px) {
  main { display: block; height: auto; }
  aside { border: 0; }

  /* Whatever is scrolled to has to clear the map, which stays at the top. */
  html { scroll-padding-top: calc(min(84vw, 50dvh) + 12px); }
}
