/* An enamel baking tray, with a white lip and a navy rim. */
.tray {
  padding: clamp(4px, 0.9vw, 11px);
  border: 3px solid var(--ink);
  border-radius: clamp(14px, 2vw, 24px);
  background: linear-gradient(160deg, #fff, #dfe7ec);
  box-shadow: 0 10px 20px -10px rgb(70 45 10 / 0.55);
}

canvas {
  display: block;
  width: 100%;
  height: auto;
  aspect-ratio: 3 / 2;
  border-radius: clamp(8px, 1vw, 12px);
  background: #127091;
}

.drafting { cursor: grab; touch-action: none; }
