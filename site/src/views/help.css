.help { width: min(700px, 100vw - 24px); max-width: none; color: var(--ink); }
h2 { font-weight: 800; outline: none; }
.figures { display: grid; grid-template-columns: repeat(auto-fit, minmax(170px, 1fr)); gap: 14px; }
figure { margin: 0; }
figcaption { margin-top: 6px; color: inherit; font-size: 0.875rem; }
figure svg { display: block; width: 100%; border-radius: 10px; }
path { stroke: white; stroke-linecap: round; stroke-linejoin: round; }
.hull { fill: rgb(255 115 95); stroke-width: 1.5; }
.arrow { fill: none; stroke-width: 4; }
