@import "stet/look";
@palette { color: #44632f; gray: warm }

:root {
  --paper: #f6efdf;
  --page: #fdf9ef;
  --rule: #e0d5bc;
  --sepia: #7a4e24;
  --ink: #3b2f2a;
  --thread: #b0123c;
  --tile: #f3ecdd;
  --catchy: #ffe9a3;
  --gold: #ffc21f;
  --notebook-width: 330px;
  --notebook-padding: 18px;
  --radius: 10px;
  --font-size: 14px;
  --font-heading: "Iowan Old Style", "Palatino Linotype", Palatino, Georgia, serif;
}

html, body { margin: 0; height: 100%; overflow: hidden; }

main {
  position: fixed;
  inset: 0;
  display: grid;
  grid-template: "map notebook" minmax(0, 1fr) "timeline notebook" auto "toolbar notebook" auto / minmax(0, 1fr) var(--notebook-width);
  background: var(--paper);
}

.map { grid-area: map; position: relative; }
.map canvas { position: absolute; inset: 0; width: 100%; height: 100%; touch-action: none; cursor: pointer; outline-offset: -3px; }
.map canvas.drawing { cursor: crosshair; }
.key-help { display: none; position: absolute; top: 10px; left: 10px; margin: 0 10px 0 0; padding: 4px 10px; border-radius: 8px; font-size: 13px; background: var(--page); pointer-events: none; }
.map canvas:focus-visible + .key-help:not(.away) { display: block; }
.map .alert { position: absolute; inset: 40% 1rem auto; margin: auto; width: fit-content; }
.map.past::after { content: ""; position: absolute; inset: 0; border: 5px solid var(--sepia); box-shadow: inset 0 0 28px #8a5a2b99; pointer-events: none; }
.map.past canvas { outline-offset: -9px; }
/* A singer's bubble keeps clear of this, by the size that src/map/lens.stet gives. */
.past-label { position: absolute; z-index: 1; bottom: 0; left: 0; margin: 0; padding: 4px 14px 4px 12px; border-top-right-radius: 10px; font: italic 18px/1.3 var(--font-heading); color: var(--page); background: var(--sepia); pointer-events: none; }

/* Messages hang from the top of the map, and stop short of the column that has the zoom buttons. */
.toasts { --toasts-inset: 12px auto auto 12px; width: min(24rem, 100vw - var(--notebook-width) - 132px); min-width: 0; }
.toast button:empty { display: none; }

.questions { display: contents; }
.shield { position: fixed; z-index: 100; width: 80px; height: 80px; translate: -50% -50%; touch-action: none; }

.timeline { grid-area: timeline; display: flex; align-items: center; gap: 2px 6px; padding: 4px 16px 2px; border-top: 1px solid var(--rule); background: var(--page); }
.timeline.past { --primary: var(--sepia); background: #f1e2c4; }
.timeline button { flex: none; }
.years { flex: 1; position: relative; min-width: 0; margin-right: 6px; }
.years input { display: block; width: 100%; height: 26px; margin: 0; touch-action: none; }
/* The slider's thumb is 16px wide, and its middle stops short of each end. */
.marks { position: absolute; inset: 0 8px auto; pointer-events: none; }
.marks span { position: absolute; top: -2px; margin-left: -4px; border: 4px solid transparent; border-top: 8px solid var(--thread); border-bottom: 0; }
.years p { display: flex; justify-content: space-between; margin: -3px 0 0; font: italic 13px/1.2 var(--font-heading); pointer-events: none; }

.toolbar { grid-area: toolbar; display: flex; align-items: center; gap: 14px; height: 60px; padding: 0 16px; border-top: 1px solid var(--rule); background: var(--page); }
.toolbar .segmented, .undo { flex: none; }
.toolbar [aria-pressed=true] { background: var(--primary); color: var(--primary-foreground); }
.year { font: italic 18px var(--font-heading); font-variant-numeric: tabular-nums; white-space: nowrap; }

/* The hint keeps room for so many lines, so that the map doesn't change size with the tool. */
.hint {
  --lines: 1;
  flex: 1; min-height: calc(var(--lines) * 1.25em); margin: 0; font-size: 13px; line-height: 1.25; color: var(--muted-foreground);

  /* On a phone it's small, beside the year and the pace. */
  @media (width <= 760px) { --lines: 3; display: flex; align-items: center; font-size: 11px; }

  /* Where there's no room beside them, it has the toolbar's last row to itself. */
  @media (width <= 389px), (760px < width <= 1320px) { order: 1; flex-basis: 100%; }
  @media (width <= 389px), (760px < width <= 960px) { --lines: 2; }
}

.notebook { grid-area: notebook; display: flex; flex-direction: column; gap: 8px; padding: 12px var(--notebook-padding) 8px; overflow-y: auto; border-left: 1px solid var(--rule); background: var(--page); }
.notebook h1 { margin: 0; font: italic 25px/1.15 var(--font-heading); }
/* These reach the notebook's edges, with their scroll bar and their rule. */
.notebook .page, .diary { margin-inline: calc(-1 * var(--notebook-padding)); padding-inline: var(--notebook-padding); }
.notebook .page { flex: 1; min-height: 160px; overflow-y: auto; }
.notebook footer { display: flex; justify-content: space-between; margin: auto -10px 0; }
.notebook footer button { gap: 5px; padding-inline: 8px; }

.notebook h2 { margin: 0; font: 21px var(--font-heading); }
.notebook h2 small { font: 12px var(--font-sans); letter-spacing: 0; color: var(--muted-foreground); }
.notebook h3 { margin: 12px 0 5px; font: 600 11px var(--font-sans); letter-spacing: 0.07em; text-transform: uppercase; color: var(--muted-foreground); }
.notebook p { margin: 0; }
.notebook .aside { margin-top: 6px; font-size: 12px; color: var(--muted-foreground); }

.bird, .composer { padding-top: 10px; border-top: 1px solid var(--rule); }
.bird header { display: flex; align-items: center; justify-content: space-between; }
.doing { color: var(--muted-foreground); }

.tiles { display: flex; gap: 3px; }
.notebook .tile { width: 38px; height: auto; min-height: 0; padding: 0; border: 2px solid transparent; border-radius: 9px; background: var(--tile); cursor: pointer; }
.notebook .tile:hover { border-color: #cdbf9f; }
.notebook .tile[aria-pressed=true] { border-color: var(--thread); background: white; }
.phrase { display: block; width: 100%; height: auto; }
.syllable { display: inline-block; width: 20px; height: 20px; vertical-align: -5px; }
.slip { fill: none; stroke: var(--ink); stroke-width: 1.6; }
.made-up { fill: var(--ink); }

.own-song { display: grid; justify-items: center; gap: 4px; margin-top: 12px; }
.own-song .tile { width: 70px; border-radius: 14px; }
.spelling { font: italic 17px var(--font-heading); word-spacing: 0.6em; }

.composer .tiles + .tiles { margin-top: 3px; }
.composer .tiles .tile { display: grid; place-items: center; width: 46px; height: 38px; }
.composer .syllable { width: 28px; height: 28px; }
.composer .own-song .tile { border-color: transparent; background: var(--catchy); cursor: default; }
.composer .segmented button { text-transform: capitalize; }
.notebook .composer .aside { margin-top: 14px; font-size: 13px; }

.songs { display: grid; gap: 4px; margin: 0; padding: 0; list-style: none; }
.songs li { display: flex; align-items: center; gap: 10px; margin: 0; font-size: 13px; color: var(--muted-foreground); }
.songs .kept { font-weight: 600; color: var(--foreground); }

.about { font-size: 13px; color: var(--muted-foreground); }
.swatch { flex: none; width: 38px; height: 30px; border-radius: 45% 55% 50% 42%; }
.dialects .songs { gap: 2px; }
.dialects .tile { width: 36px; }
.dialects .count { margin-left: auto; font-variant-numeric: tabular-nums; }

.chronicle svg { display: block; width: 100%; height: 44px; border-radius: 8px; }
.chronicle p { display: flex; justify-content: space-between; font: italic 13px/1.6 var(--font-heading); }

.key p { font-size: 13px; line-height: 1.6; color: var(--muted-foreground); }
.hatching, .sparrow { fill: none; stroke: var(--ink); stroke-linecap: round; stroke-linejoin: round; }
.hatching { stroke-width: 1.4; }
.swatch.catchy { display: inline-block; width: 20px; height: 16px; border-radius: 5px; background: var(--catchy); vertical-align: -3px; }

.diary { border-top: 1px solid var(--rule); }
.notebook .diary h3 { margin: 8px 0 2px; }
.notebook .diary .aside { margin: 0; }
.diary ol { max-height: 21vh; margin: 0 -10px; padding: 0; overflow-y: auto; list-style: none; font-size: 13px; line-height: 1.35; outline-offset: -2px; }
.diary li { margin: 0; }
.diary .line { display: grid; gap: 0; justify-items: start; width: 100%; height: auto; min-height: 0; border-radius: 8px; font: inherit; text-align: left; white-space: normal; outline-offset: -2px; grid-template-columns: minmax(50px, max-content) 1fr; column-gap: 6px; align-items: baseline; padding: 3px 10px; }
.diary button:hover { background: var(--tile); }
.diary button[aria-pressed=true] { background: var(--catchy); }
.diary .later .line > * { opacity: 0.5; }
.diary time { font: italic 14px var(--font-heading); white-space: nowrap; }
.diary small { font-size: 11px; white-space: nowrap; color: var(--muted-foreground); }
.diary .phrase { grid-column: 1; align-self: center; width: 24px; }
.diary .standing { align-self: center; font-variant-numeric: tabular-nums; color: var(--muted-foreground); }
.diary .swatch { display: inline-block; width: 14px; height: 12px; margin-right: 4px; border: 1px solid #8a5a00; border-radius: 4px; vertical-align: -1px; }
.swatch.whole { background: var(--gold); }
.swatch.in-part { background: repeating-linear-gradient(135deg, var(--gold) 0 2.5px, white 2.5px 5px); }

.story { margin: 0; padding: 0; list-style: none; font-size: 13px; line-height: 1.4; }
.story li { display: grid; grid-template-columns: 70px 1fr; margin: 0; }
.story time { padding-top: 3px; font: italic 14px var(--font-heading); }
.story p { position: relative; padding: 3px 0 3px 13px; border-left: 2px solid var(--thread); }
.story p::before { content: ""; position: absolute; top: 7px; left: -6px; width: 10px; height: 10px; border-radius: 50%; background: var(--thread); }
.story .syllable { margin-left: 3px; }
.story .interval p { border-left-style: dotted; color: var(--muted-foreground); }
.story .interval p::before { content: none; }
.notebook .reach { margin-top: 8px; font-weight: 600; font-size: 13px; }

@media (max-width: 1320px) {
  .toolbar { flex-wrap: wrap; justify-content: space-between; gap: 6px 12px; height: auto; padding-block: 8px; }
  .year { margin-left: auto; }
}

@media (max-width: 1100px) {
  .undo { width: 34px; margin-left: -6px; padding: 0; }
  .undo span { display: none; }
}

/* The slider gets a row to itself, unless the window is too low to spare one. */
@media (max-width: 560px), (max-width: 960px) and (min-height: 500px) {
  .timeline { flex-wrap: wrap; padding: 2px 10px 4px; }
  .years { flex-basis: 100%; margin: 0; }
  .timeline .later { margin-right: auto; }
}

@media (max-width: 760px) {
  :root { --notebook-width: 0px; }
  main { grid-template: "map" minmax(0, 1fr) "timeline" auto "toolbar" auto "notebook" 28% / minmax(0, 1fr); }
  .toolbar { padding-inline: 10px; }
  .toolbar .tools { width: calc(100% - 40px); }
  .tools button { flex: 1; gap: 2px; padding-inline: 0; font-size: clamp(11px, 3.4vw, 14px); }
  .year { font-size: 14px; }
  .notebook { border-left: 0; border-top: 1px solid var(--rule); }
  .notebook .page { flex: none; min-height: 0; overflow-y: visible; }
  .notebook .page:has(.overview), .notebook footer { order: 1; }
}

/* On an upright phone, the notebook gives up some of its share before the map gets too low. */
@media (max-width: 760px) and (min-height: 500px) {
  main { grid-template-rows: minmax(200px, 1fr) auto auto minmax(0, 28%); }
}

/* The hint has a row to itself here, so the toolbar's rows close up. */
@media (max-width: 389px) {
  .toolbar { row-gap: 3px; padding-block: 3px; }
  .year { margin-left: 0; }
}

/* The timeline's buttons still share a row, and the notebook's still fit. */
@media (max-width: 359px) {
  :root { --notebook-padding: 12px; }
  .timeline { column-gap: 4px; }
  .timeline button:not(.icon) { padding-inline: 6px; font-size: 13px; }
}
