@import "stet/look";

@palette { color: #c2412d; gray: warm }

:root {
  --font-heading: "Iowan Old Style", "Palatino Linotype", Palatino, Georgia, serif;
  --radius: 12px;
  --wall: light-dark(#f8efdf, #1f1a16);
  --slate: #21484c;
}

body { background: var(--wall) }
canvas { display: block; width: 100%; height: 100% }

/* The stand has a striped awning, with a scalloped edge. */
.stand { min-height: 100dvh; display: flex; flex-direction: column }

.stand::before {
  content: "";
  flex: none;
  height: 20px;
  background: repeating-linear-gradient(90deg, #c2412d 0 40px, #fffaf0 40px 80px);
  mask: radial-gradient(20px 14px at 20px 6px, #000 96%, #0000) 0 0 / 40px 20px,
    linear-gradient(#000 6px, #0000 6px);
}

.stand > header, .stand > main { width: 100%; max-width: 1440px; margin-inline: auto; padding-inline: 20px }
.stand > header { display: flex; align-items: center; gap: 8px; padding-block: 6px 10px }
.stand > header h1 { margin: 0 auto 0 0; font-size: 1.6rem; font-style: italic }

.kitchen { flex: 1; display: grid; gap: 12px 16px; padding-bottom: 16px }

.table {
  position: relative;
  min-height: 480px;
  border-radius: 18px;
  overflow: hidden;
  color: #f6efe0;
  background: radial-gradient(circle at 50% 45%, #35696c, var(--slate) 75%);
}

.table canvas { position: absolute; inset: 0 }
