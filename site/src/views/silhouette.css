.silhouette {
  flex: none;
  width: var(--silhouette-size, 46px);
  height: var(--silhouette-size, 46px);
  fill: var(--boat);
  stroke: var(--ink);
  stroke-width: 2;
  stroke-linejoin: round;
}
