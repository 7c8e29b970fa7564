.neighborhood {
  position: absolute;
  translate: -50% -50%;
  padding: 2px 8px;
  border-radius: 10px;
  font: 600 13px/1.2 var(--font-heading);
  white-space: nowrap;
  color: var(--cream);
  background: #131826c8;
}

.neighborhood:hover, .neighborhood[aria-pressed="true"] { color: var(--panel); background: var(--cream); }

@media (max-width: 860px) {
  .neighborhood { padding: 1px 4px; font-size: 10px; }
}

.stop {
  position: absolute;
  z-index: 1;
  translate: -50% -100%;
  padding: 0 5px;
  border-radius: 4px;
  font-size: 11.5px;
  font-weight: 600;
  white-space: nowrap;
  color: var(--panel);
  background: #ffffffe0;
  pointer-events: none;
}
