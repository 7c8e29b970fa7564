.map { grid-area: map; position: relative; overflow: hidden; background: #0b101c; }
canvas { position: absolute; inset: 0; width: 100%; height: 100%; touch-action: none; outline-offset: -2px; }
.alert { position: absolute; top: 16px; left: 16px; }
.over-stop { cursor: pointer; }

/* On a phone the panels scroll under the map, so that it still shows what they change. */
@media (max-width: 860px) {
  .map { position: sticky; top: 0; z-index: 2; height: min(84vw, 50dvh); }
}
