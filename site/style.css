@import "stet/look";

@palette { color: #0e6f92; gray: warm }

:root {
  --ink: #102a43;
  --paper: #fffdf8;
  --line: #e3d5ba;
  --refusal: #b02a18;
  --radius: 12px;
  --font-sans: ui-rounded, "Trebuchet MS", "Liberation Sans", sans-serif;
  --font-heading: var(--font-sans);
}

/* A gingham tablecloth. */
body {
  min-height: 100dvh;
  background:
    repeating-linear-gradient(90deg, rgb(214 170 100 / 0.08) 0 28px, transparent 28px 56px),
    repeating-linear-gradient(rgb(214 170 100 / 0.08) 0 28px, transparent 28px 56px),
    #fbf3e2;
}

/* draw/brush.stet has these three colors too. */
.boat-coral { --boat: rgb(255 115 95); }
.boat-sunny { --boat: rgb(255 205 60); }
.boat-iris { --boat: rgb(185 145 255); }

/* The page is as wide as it can be with the tray and its controls in view. */
.regatta {
  max-width: clamp(1110px, (100dvh - var(--round-the-tray, 226px)) * 1.5 + 420px, 1700px);
  margin-inline: auto;
  padding: 12px 20px;
  color: var(--ink);
  background: none;
}

.regatta:has(.briefing.own) { --round-the-tray: 270px; }

.regatta > header {
  display: flex;
  flex-wrap: wrap;
  align-items: center;
  gap: 8px 4px;
  margin-bottom: 10px;
}

.regatta > header > button { color: var(--ink); font-weight: 700; }
h1 img { width: 1.45em; height: 1.45em; }

h1 {
  display: flex;
  align-items: center;
  gap: 0.4em;
  margin: 0 auto 0 0;
  font-size: 1.7rem;
  font-weight: 800;
}

.table-top {
  display: grid;
  grid-template:
    "briefing side" auto
    "stage side" auto
    "controls side" 1fr / minmax(0, 1fr) 360px;
  gap: 10px 20px;
  margin: 0;
  padding: 0;
}

.briefing {
  grid-area: briefing;
  display: flex;
  align-items: baseline;
  gap: 0 12px;
}

.briefing h2 { margin: 0; font-size: 1.15rem; font-weight: 800; white-space: nowrap; }
.briefing p { margin: 0; }
.stage { grid-area: stage; }

.controls {
  grid-area: controls;
  align-self: start;
  display: flex;
  flex-wrap: wrap;
  align-items: end;
  gap: 10px;
}

.side-card {
  grid-area: side;
  align-self: start;
  display: grid;
  gap: 10px;
  padding: 8px 14px 14px;
  border: 1px solid var(--line);
  border-radius: 18px;
  background: var(--paper);
  box-shadow: 0 10px 20px -14px rgb(70 45 10 / 0.55);
}

.caption { margin: 0 0 4px 4px; font-size: 0.85rem; font-weight: 700; }
.hint { margin: 0; color: #55606b; font-size: 0.85rem; line-height: 1.35; }

.pennant {
  display: inline-block;
  flex: none;
  width: 18px;
  height: 14px;
  background: var(--boat);
  clip-path: polygon(0 0, 55% 8%, 100% 50%, 55% 92%, 0 100%);
}

.dab {
  flex: none;
  aspect-ratio: 1;
  border: 1px solid #1d9c72;
  border-radius: 50%;
  background: radial-gradient(circle at 30% 28%, white 8%, #7ff0c0 32%);
}

/* The one button that takes the game on from here. */
button.go {
  flex: 1;
  height: 52px;
  margin-bottom: 4px;
  padding-inline: 12px;
  border: none;
  border-radius: 16px;
  color: white;
  background: #d23c2a;
  box-shadow: 0 4px 0 #932516;
  font-size: 1.25rem;
  font-weight: 800;
}

button.go:hover { background: #e04632; }
button.go:active { translate: 0 3px; box-shadow: 0 1px 0 #932516; }
button.go svg { width: 1.2em; height: 1.2em; }

@media (width < 900px) {
  .regatta { max-width: 680px; padding: 10px; }
  h1 { font-size: 1.25rem; }
  .table-top { display: flex; flex-direction: column; }
  .controls, .side-card { align-self: stretch; }
  .briefing { flex-direction: column; }
}

/* On a phone the tray stays in view, so that the dotted line can be seen while a boat is changed. */
@media (width < 900px) and (orientation: portrait) {
  .stage { position: sticky; top: 2px; z-index: 2; }
  html { scroll-padding-top: min(70vw, 460px); }
  html:has(.remark) { scroll-padding-top: calc(min(70vw, 460px) + 46px); }
}
