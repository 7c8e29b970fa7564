.controls { display: flex; flex-wrap: wrap; align-items: center; gap: 6px 14px; padding-right: 28px; }
label { display: flex; align-items: center; gap: 6px; font-size: 12.5px; color: var(--faint); }
select { max-width: 170px; }
.go { width: 96px; }
progress { width: 120px; }
.about { max-width: 70ch; }

.results { display: flex; flex-wrap: wrap; align-content: start; align-items: start; gap: 14px 24px; margin-inline: -12px; padding-inline: 12px; overflow-y: auto; outline-offset: -2px; }
header { display: flex; flex-wrap: wrap; align-items: baseline; gap: 4px 14px; width: 100%; }
h3 { margin: 0; font-size: 16px; overflow-wrap: anywhere; color: var(--cream); }
.results :global(h4) { margin: 0; font: 600 13px/1.3 var(--font-sans); color: var(--cream); }

details { margin: 0; padding: 0; border: 0; }
details[open] { width: 100%; }
summary { display: flex; flex-wrap: wrap; align-items: center; justify-content: start; gap: 6px; padding: 0; font-size: 12.5px; font-weight: 400; overflow-wrap: anywhere; color: var(--faint); }
details b { color: var(--cream); }

[role="status"] { display: flex; flex-wrap: wrap; align-items: center; gap: 4px 10px; }
.results .verdict { width: 100%; font-size: 14px; font-weight: 600; overflow-wrap: anywhere; color: var(--cream); }
.segmented { display: flex; }
.segmented button { flex: 1; min-width: 0; overflow-wrap: anywhere; white-space: normal; }
