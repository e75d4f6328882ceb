@import "stet/look";

@palette { color: #c2412d; gray: warm }

:root {
  --font-heading: "Iowan Old Style", "Palatino Linotype", Palatino, Georgia, serif;
  --radius: 12px;
  --wall: light-dark(#f8efdf, #1f1a16);
  --slate: #21484c;
  --chalk: #f8f1e2;
}

body { background: var(--wall) }
canvas { display: block; width: 100%; height: 100% }

/* The stand has a striped awning, with a scalloped edge. */
.stand { min-height: 100dvh; display: flex; flex-direction: column }

.stand::before {
  content: "";
  flex: none;
  height: 20px;
  background: repeating-linear-gradient(90deg, #c2412d 0 40px, #fffaf0 40px 80px);
  mask: radial-gradient(20px 14px at 20px 6px, #000 96%, #0000) 0 0 / 40px 20px,
    linear-gradient(#000 6px, #0000 6px);
}

.stand > header, .stand > main { width: 100%; max-width: 1440px; margin-inline: auto; padding-inline: 20px }
.stand > header { display: flex; align-items: center; gap: 8px; padding-block: 6px 10px }
.stand > header h1 { margin: 0 auto 0 0; font-size: 1.6rem; font-style: italic }

.kitchen { flex: 1; display: grid; gap: 12px 16px; padding-bottom: 16px }

/* The table */
.table {
  display: flex;
  flex-direction: column;
  border-radius: 18px;
  overflow: hidden;
  color: var(--chalk);
  background: radial-gradient(circle at 50% 45%, #35696c, var(--slate) 75%);
}

.board { position: relative; flex: 1; min-height: 380px }
.board canvas { position: absolute; inset: 0 }
#table { touch-action: none; cursor: grab }
#table.holding { cursor: grabbing }

.advice { margin: 0; padding: 12px 16px 0; text-align: center; font-size: 1rem }

.tools { display: flex; align-items: center; gap: 4px; padding: 10px; background: rgb(0 0 0 / 0.22) }
.tool { color: var(--chalk); background: none; border-color: transparent; box-shadow: none; padding-inline: 10px }
.tool:hover:enabled, .tool[aria-pressed="true"] { background: rgb(255 255 255 / 0.14) }
.tool:disabled { opacity: 0.4 }
.table :focus-visible { outline-color: var(--chalk) }
