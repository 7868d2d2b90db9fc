canvas {
  display: block;
  width: 100%;
  max-width: 400px;
  margin-inline: auto;
  height: auto;
  aspect-ratio: 100 / 88;
  border-radius: 12px;
  background: #1c5a50;
  cursor: grab;
  touch-action: none;
}

.cutting { cursor: crosshair; }
