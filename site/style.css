@import "stet/look";
@palette { color: #44632f; gray: warm }

:root {
  --paper: #f6efdf;
  --page: #fdf9ef;
  --rule: #e0d5bc;
  --radius: 10px;
  --font-size: 14px;
  --font-heading: "Iowan Old Style", "Palatino Linotype", Palatino, Georgia, serif;
}

html, body { margin: 0; height: 100%; overflow: hidden; }

main {
  position: fixed;
  inset: 0;
  display: grid;
  grid-template: "map notebook" minmax(0, 1fr) "toolbar notebook" auto / minmax(0, 1fr) 330px;
  background: var(--paper);
}

.map { grid-area: map; position: relative; }
.map canvas { position: absolute; inset: 0; width: 100%; height: 100%; touch-action: none; cursor: pointer; outline-offset: -3px; }
.map canvas.drawing { cursor: crosshair; }
.map .alert { position: absolute; inset: 40% 1rem auto; margin: auto; width: fit-content; }

.toolbar { grid-area: toolbar; display: flex; align-items: center; gap: 14px; height: 60px; padding: 0 16px; border-top: 1px solid var(--rule); background: var(--page); }
.toolbar .segmented { flex: none; }
.toolbar [aria-pressed=true] { background: var(--primary); color: var(--primary-foreground); }
.hint { flex: 1; margin: 0; font-size: 13px; line-height: 1.25; color: var(--muted-foreground); }
.year { font: italic 18px var(--font-heading); font-variant-numeric: tabular-nums; white-space: nowrap; }

.notebook { grid-area: notebook; display: flex; flex-direction: column; gap: 14px; padding: 18px 18px 12px; overflow-y: auto; border-left: 1px solid var(--rule); background: var(--page); }
.notebook h1 { margin: 0; font: italic 25px/1.15 var(--font-heading); }
.notebook footer { display: flex; justify-content: space-between; margin: auto -8px 0; }

@media (max-width: 1150px) {
  .toolbar { flex-wrap: wrap; justify-content: space-between; gap: 6px 12px; height: auto; padding-block: 8px; }
  .year { margin-left: auto; }
  .hint { order: 1; flex-basis: 100%; }
}

@media (max-width: 760px) {
  main { grid-template: "map" minmax(0, 1fr) "toolbar" auto "notebook" 30% / minmax(0, 1fr); }
  .toolbar { padding-inline: 10px; }
  .toolbar .tools { width: 100%; }
  .tools button { flex: 1; gap: 3px; padding-inline: 0; }
  .hint { flex: 1 1 0; order: 0; min-height: 3.75em; display: flex; align-items: center; font-size: 11px; }
  .year { font-size: 14px; }
  .notebook { border-left: 0; border-top: 1px solid var(--rule); }
}
