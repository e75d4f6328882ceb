@import "stet/look";

@palette { color: #c2412d; gray: warm }

:root {
  --font-heading: "Iowan Old Style", "Palatino Linotype", Palatino, Georgia, serif;
  --radius: 12px;
  --wall: light-dark(#f8efdf, #1f1a16);
  --slate: #21484c;
  --chalk: #f8f1e2;
  --gold-rgb: 246 196 83;
  --gold: rgb(var(--gold-rgb));
  --gold-wash: rgb(var(--gold-rgb) / 0.22);
  --on-gold: #3a2408;
  --good: light-dark(#277a43, #7fd69a);
  --bad: light-dark(#bd3320, #ff9b87);

  --awning-height: 20px;
  --header-height: 48px; /* This is what its buttons and its padding come to. */
  --bottom-margin: 16px;
}

body { background: var(--wall) }
canvas { display: block; width: 100%; height: 100% }

.stars { display: flex; gap: 0.08em; color: var(--border) }
.stars svg { width: 1em; height: 1em; fill: currentColor; stroke-width: 1.5 }
.stars .earned { color: #f2b01e }

/* The stand has a striped awning, with a scalloped edge. */
.stand { min-height: 100dvh; display: flex; flex-direction: column }

.stand::before {
  content: "";
  flex: none;
  height: var(--awning-height);
  background: repeating-linear-gradient(90deg, #c2412d 0 40px, #fffaf0 40px 80px);
  mask: radial-gradient(20px 14px at 20px 6px, #000 96%, #0000) 0 0 / 40px 20px,
    linear-gradient(#000 6px, #0000 6px);
}

.stand > header, .stand > main { width: 100%; max-width: 1440px; margin-inline: auto; padding-inline: 20px }
.stand > header { display: flex; align-items: center; gap: 8px; padding-block: 6px 10px }
.stand > header h1 { margin: 0 auto 0 0; font-size: 1.6rem; font-style: italic }
.total { align-items: center; gap: 6px; margin-inline-end: 8px; color: var(--foreground); white-space: nowrap }
.total svg { font-size: 1.25rem }

/* Both screens have a table, with a column of panels beside it. */
.kitchen, .eating {
  flex: 1;
  display: grid;
  grid-template: var(--rows) / minmax(0, 1fr) var(--panel-width, 420px);
  gap: 10px 16px;
  padding-bottom: var(--bottom-margin);
}

.kitchen { --rows: "table ticket" auto "table forecast" 1fr "table cut" auto; --moves-height: 52px }
.eating { --rows: "table notes" auto "table map" 1fr; --moves-height: 0px }

/* The table. Its size never depends on any text, so the crepe can't shift in the middle of a drag. */
.table {
  --rest-of-window: calc(100dvh - var(--awning-height) - var(--header-height) - var(--bottom-margin));
  grid-area: table;
  position: sticky;
  top: 8px;
  height: max(var(--rest-of-window), 460px);
  display: flex;
  flex-direction: column;
  border-radius: 18px;
  overflow: hidden;
  color: var(--chalk);
  background: radial-gradient(circle at 50% 45%, #35696c, var(--slate) 75%);
}

.board { position: relative; flex: 1 }
.board canvas { position: absolute; inset: 0 }
#table { touch-action: none; cursor: grab }
#table.holding { cursor: grabbing }

/* The moves keep to one row, which scrolls sideways. */
.moves { flex: none; display: flex; align-items: center; gap: 4px; height: var(--moves-height); padding-inline: 10px; background: rgb(0 0 0 / 0.22); outline: none }
.moves p { margin: 0 auto; font-size: 0.85rem; opacity: 0.75 }

.moves ol {
  position: relative;
  flex: 1;
  display: flex;
  align-items: center;
  gap: 4px;
  height: 100%;
  margin: 0;
  padding: 0;
  list-style: none;
  overflow: auto hidden;
  scrollbar-width: thin;
  scrollbar-color: rgb(255 255 255 / 0.4) transparent;
}

.moves li { flex: none; display: flex; align-items: center; gap: 3px; margin: 0; font-size: 0.8rem }
.moves li:has(> svg) { padding-inline: 4px; opacity: 0.75 }
.moves button { flex: none; min-height: 38px; padding-inline: 10px; color: var(--chalk); background: rgb(255 255 255 / 0.12); border-color: transparent; box-shadow: none; outline-offset: -3px }
.moves button:hover { background: rgb(255 255 255 / 0.22) }
.moves button[aria-pressed="true"] { color: var(--on-gold); background: var(--gold); outline-color: var(--on-gold) }
.moves > button { padding-inline: 8px; font-size: 0.85rem; background: none; box-shadow: inset 0 0 0 1px rgb(255 255 255 / 0.45) }

.advice {
  display: grid;
  place-items: center;
  height: 2.6em;
  margin: 6px 12px 0;
  font-size: 1rem;
  line-height: 1.25;
  text-align: center;
}

.tools { display: flex; align-items: center; gap: 4px; padding: 10px; background: rgb(0 0 0 / 0.22) }
.tool { color: var(--chalk); background: none; border-color: transparent; box-shadow: none; padding-inline: var(--tool-padding, 10px) }
.tool:hover:enabled, .tool[aria-pressed="true"] { background: rgb(255 255 255 / 0.14) }
.tool:disabled { opacity: 0.4 }
.table :focus-visible { outline-color: var(--chalk) }

.serve { padding-inline: 20px; font-size: 1rem; font-weight: 600; color: var(--on-gold); background: var(--gold); border-color: transparent }
.serve:hover:enabled { background: #ffd572 }
.serve:disabled { color: var(--chalk); background: rgb(255 255 255 / 0.12); opacity: 0.55 }
.tools .end { margin-inline-start: auto }

/* The panels beside it */
.panel {
  display: flex;
  flex-direction: column;
  gap: 8px;
  padding: 12px 16px;
  border-radius: 14px;
  background: light-dark(#fffdf8, #2b2420);
  box-shadow: 0 1px 3px rgb(80 50 10 / 0.16);
}

.panel h2 { margin: 0; font-family: var(--font-heading); font-size: 1.1rem }
.panel h2 small { font: 400 0.875rem var(--font-sans); letter-spacing: 0; color: var(--muted-foreground) }
.panel :is(ul, ol) { margin: 0; padding: 0; list-style: none }
.panel :is(li, p) { margin: 0 }

.ticket { grid-area: ticket }
.ticket h2 { font-size: 1.35rem }
.ticket hgroup p { max-width: none; font-style: italic; font-size: 0.9rem }

.legend { display: flex; flex-wrap: wrap; gap: 2px 14px; font-size: 0.85rem }
.legend li, .swatches { display: flex; align-items: center; gap: 4px }
.swatch { flex: none; width: 13px; height: 13px; border: 1.5px solid; border-radius: 50%; box-shadow: 0 0 0 1px light-dark(#0000, #fff5) }

.swatch.spread { border-radius: 3px }

/* A filling that's missing is cut down to a red cross. */
.swatch.missing {
  border: 0;
  background: var(--bad) !important;
  clip-path: polygon(25% 10%, 50% 35%, 75% 10%, 90% 25%, 65% 50%, 90% 75%, 75% 90%, 50% 65%, 25% 90%, 10% 75%, 35% 50%, 10% 25%);
}

.goals { display: grid; gap: 3px }
.goals li { display: grid; grid-template-columns: auto max-content 1fr; gap: 8px; align-items: center }
.goals small { text-align: end; line-height: 1.15; font-size: 0.8rem; color: inherit }
.goals span { color: var(--foreground) }
.ticket .goals { border-top: 1px dashed var(--border); padding-top: 8px }

/* A list that's short of room calls itself `stacked-goals`, which puts each detail under its goal. */
@container stacked-goals (min-width: 0) {
  .goals li { grid-template-columns: auto 1fr; gap: 0 6px }
  .goals small { grid-column: 2; text-align: start }
}

/* A mess often takes two lines to describe. */
.ticket .goals li:nth-child(2) { min-height: 1.9rem; margin-block: -4px }

.goal-met { color: var(--good) }
.goal-unmet { color: var(--bad) }
.goal-unknown { color: var(--muted-foreground) }

.picture { position: relative }
.picture canvas { position: absolute; inset: 0 }

.forecast { grid-area: forecast; display: grid; grid-template-columns: 1fr 180px; gap: 10px; min-height: 212px }
.forecast p { font-size: 0.875rem }
.forecast h2 { margin-bottom: 6px }

.bites { display: grid; gap: 3px }
.bites li { display: flex; align-items: center; gap: 6px; line-height: 1.2 }
.bites small { margin-inline-start: auto; text-align: end; font-size: 0.78rem; color: var(--muted-foreground) }
.bites .faulty small { color: var(--bad) }
.bites .swatches { gap: 2px }

.bite-number {
  flex: none;
  width: 19px;
  border-radius: 50%;
  font-size: 0.75rem;
  line-height: 19px;
  text-align: center;
  color: #fff;
  background: #277a43;
}

.faulty .bite-number { background: #bd3320 }

.cut { grid-area: cut }
.cut .picture { height: clamp(84px, 15vh, 170px); border-radius: 10px; background: #6f9b9c }
.cut-controls, .cut-controls label { display: flex; align-items: center; gap: 10px }
.cut-controls label, .cut-controls input { flex: 1; min-width: 0 }
.cut-controls input { accent-color: #1f97cc; min-height: 0 }

/* The counter */
/* A millimeter of the scene, as `framing` in eating.stet has it. */
.counter .board { container-type: size; --mm: min(100cqw / 460, 100cqh / 360) }

.speech {
  position: absolute;
  inset: auto auto calc(290 * var(--mm)) calc(50cqw - 205 * var(--mm));
  min-width: calc(130 * var(--mm));
  max-width: calc(410 * var(--mm));
  margin: 0;
  padding: 0.55em 0.9em;
  border-radius: 0.9em;
  font: italic clamp(1rem, 13 * var(--mm), 1.6rem) / 1.2 var(--font-heading);
  color: #33211a;
  background: #fffaf0;
}

.speech::after {
  content: "";
  position: absolute;
  inset: calc(100% - 1px) auto auto calc(75 * var(--mm));
  width: 1em;
  height: 0.8em;
  background: inherit;
  clip-path: polygon(0 0, 100% 0, 85% 100%);
}

.notes { grid-area: notes; min-height: 330px }
.notes .bites { gap: 2px }
.notes .bites button {
  flex: 1;
  display: flex;
  align-items: center;
  gap: 6px;
  min-height: 32px;
  margin-inline: -8px;
  padding: 2px 8px;
  border-radius: 8px;
  text-align: start;
}

.notes .bites button:is(:hover, [aria-pressed="true"]) { background: var(--gold-wash) }
.notes .said { font-size: 0.875rem }
.notes small { flex: none }
.notes .left-over { display: block; font-style: italic }
.notes .bites small.muted { color: var(--muted-foreground) }
.notes p { font-size: 0.875rem }
.notes .tally { margin-top: auto }

.origins { grid-area: map }
.origins .picture { flex: 1; min-height: 220px }

.verdict {
  position: absolute;
  inset: auto calc(50cqw - 222 * var(--mm)) calc(70 * var(--mm)) auto;
  width: calc(216 * var(--mm));
  gap: 12px;
  padding: 18px;
  color: var(--foreground);
}

.verdict p { text-align: center; font-size: 0.875rem }
.verdict .goals { gap: 6px }
.verdict .stars { justify-content: center; font-size: 3rem }

@media (prefers-reduced-motion: no-preference) {
  .verdict .earned { animation: pop 0.45s backwards }
  .verdict .earned:nth-child(2) { animation-delay: 0.18s }
  .verdict .earned:nth-child(3) { animation-delay: 0.36s }
}

@keyframes pop {
  from { scale: 0; rotate: -60deg }
  70% { scale: 1.25 }
}

/* The dialogs */
dialog > header { display: flex; align-items: center; justify-content: space-between }
dialog h2 { margin: 0; font: italic 700 1.5rem var(--font-heading) }

dialog.titled { width: min(780px, 100vw - 24px); max-width: none }
.orders { display: grid; grid-template-columns: repeat(auto-fill, minmax(min(150px, 40%), 1fr)); gap: 8px; margin: 0; padding: 0; list-style: none }
.orders li { margin: 0 }
.make-one-up { width: 100%; margin-top: 8px }

.order-card { display: grid; justify-items: center; gap: 3px; width: 100%; padding: 10px 6px; border-radius: 14px; text-align: center }
.order-card:hover, .order-card[aria-current="true"] { background: var(--gold-wash) }
.order-card canvas { width: 120px; height: 120px }
.order-card b { font: 700 1.05rem var(--font-heading) }
.order-card small { color: var(--muted-foreground) }

.help { display: flex; flex-wrap: wrap; gap: 0 32px }
.help > div { flex: 1 1 300px }
.help p { margin: 0 0 14px; font-size: 1rem }
.help .shortcuts { flex: 0 0 250px; margin: 0; font-size: 0.85rem }

/*
 * Smaller screens. Several of these blocks can apply at once, but each only overrides the rules
 * above, and never another block. So their order doesn't matter.
 */

/* Where the table is narrow, each tool's name goes under its icon, and the verdict shrinks. */
@media (max-width: 1160px) {
  .kitchen .tools { gap: 0; padding: 6px }
  .kitchen .tool { flex-direction: column; gap: 2px; height: auto; padding: 5px var(--tool-padding, 9px); font-size: 0.7rem; white-space: nowrap }
  .verdict { gap: 6px; padding: 10px; font-size: 0.8rem }
  .verdict .goals { container: stacked-goals / inline-size }
  .verdict .stars { font-size: 2rem }
}

/* On a phone or a tablet, the panels go under the table. */
@media (max-width: 880px) {
  .stand > header, .stand > main { padding-inline: 10px }
  .stand > header h1 { font-size: clamp(1.05rem, 4.6vw, 1.6rem); line-height: 1.1 }
  .origins .picture { min-height: 280px }
  .verdict { bottom: calc(12 * var(--mm)) }

  /* The advice and the tools take about 90px, so this leaves a square picture, up to 550px across. */
  .table { --tallest: calc(min(100vw, 550px) + 90px + var(--moves-height)); order: -1 }
  main:not(.adjusting) { display: flex; flex-direction: column }
  main:not(.adjusting) .table { position: static; height: clamp(340px, var(--rest-of-window), var(--tallest)) }

  /* Upright, while a fold is chosen, the goals come first on the ticket, right under the table. */
  @media not ((max-height: 520px) and (min-width: 560px)) {
    .adjusting { display: flex; flex-direction: column }
    .adjusting .ticket .goals { order: -1; border-top: 0; padding-top: 0; border-bottom: 1px dashed var(--border); padding-bottom: 8px }

    /* The table leaves a margin above it, and room below for the goals with a long report of a mess. */
    .adjusting .table {
      --above: 6px;
      --below: 170px;
      position: static;
      height: clamp(300px, 100svh - var(--above) - var(--below), var(--tallest));
      scroll-margin-block: var(--above) var(--below);
    }
  }

  /* On its side, a phone has the verdict spread out, so that it stays under the closing remark. */
  @media (max-height: 520px) and (min-width: 560px) {
    .verdict { right: auto; left: calc(50cqw + 6 * var(--mm)); width: min(50cqw - 14 * var(--mm), 320px) }
  }
}

/* While a fold is chosen on a phone that's on its side, the goals only fit beside the table. */
@media (max-height: 520px) and (min-width: 560px) {
  .adjusting { --panel-width: minmax(200px, 36%) }
  .adjusting .table { --margin: 8px; position: static; height: max(100svh - 2 * var(--margin), 260px); scroll-margin: var(--margin) }
  .adjusting .advice { font-size: 0.85rem }
  .adjusting .tool { --tool-padding: 0; flex: auto; min-width: 0 }
  .adjusting .serve { padding-inline: 10px }
  .adjusting .serve svg { display: none }
  .adjusting .ticket .goals { container: stacked-goals / inline-size; order: -1; border: 0; padding: 0 }
  .adjusting .ticket .goals li:nth-child(2) { margin-block: 0 }
  .adjusting .forecast { grid-template: 160px auto / minmax(0, 1fr) }
  .adjusting .cut-controls { flex-wrap: wrap }
}

/* An upright phone has no width to spare. */
@media (max-width: 480px) {
  .total { display: none }
  .advice { font-size: 0.9rem }
  .kitchen .tool { --tool-padding: 0; flex: auto; min-width: 0 }
  .kitchen .serve { padding-inline: 12px; margin-inline-start: 4px }
  .kitchen .serve svg { display: none }
  .verdict { width: calc(235 * var(--mm)) }
  .verdict :is(p, .goals small) { font-size: 0.75rem }

  /* This has room for two lines, so that the cut doesn't jump about as the pin moves. */
  .cut h2 { min-height: 2.2lh }

  /* The closing remark clears the verdict, which was measured at 320px wide with a long report. */
  .board:has(.verdict) .speech {
    --verdict-height: 252px;
    --clearance: 16px;
    bottom: max(290 * var(--mm), var(--verdict-height) + var(--clearance));
  }
}
