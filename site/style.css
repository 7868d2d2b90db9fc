@import "stet/look";

@palette { color: #0e6f92; gray: warm }

:root {
  --ink: #102a43;
  --paper: #fffdf8;
  --line: #e3d5ba;
  --radius: 12px;
  --font-sans: ui-rounded, "Trebuchet MS", "Liberation Sans", sans-serif;
  --font-heading: var(--font-sans);
}

/* A gingham tablecloth. */
body {
  min-height: 100dvh;
  background:
    repeating-linear-gradient(90deg, rgb(214 170 100 / 0.08) 0 28px, transparent 28px 56px),
    repeating-linear-gradient(rgb(214 170 100 / 0.08) 0 28px, transparent 28px 56px),
    #fbf3e2;
}

/* draw/brush.stet has these three colors too. */
.boat-coral { --boat: rgb(255 115 95); }
.boat-sunny { --boat: rgb(255 205 60); }
.boat-iris { --boat: rgb(185 145 255); }

/* The page is as wide as it can be with the tray and its controls in view. */
.regatta {
  max-width: clamp(1060px, (100dvh - 262px) * 1.5 + 420px, 1700px);
  margin-inline: auto;
  padding: 12px 20px;
  color: var(--ink);
  background: none;
}

.regatta > header {
  display: flex;
  flex-wrap: wrap;
  align-items: center;
  gap: 8px 14px;
  margin-bottom: 10px;
}

h1 {
  margin: 0 auto 0 0;
  font-size: 1.7rem;
  font-weight: 800;
}

.table-top {
  display: grid;
  grid-template:
    "briefing side" auto
    "stage side" auto
    "controls side" 1fr / minmax(0, 1fr) 360px;
  gap: 10px 20px;
  margin: 0;
  padding: 0;
}

.briefing {
  grid-area: briefing;
  display: flex;
  align-items: baseline;
  gap: 0 12px;
}

.briefing h2 { margin: 0; font-size: 1.15rem; font-weight: 800; white-space: nowrap; }
.briefing p { margin: 0; }
.stage { grid-area: stage; }
