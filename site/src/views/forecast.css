.forecast { display: flex; align-items: center; gap: 6px; margin: 0; font-weight: 700; }
.forecast.good { color: #0d7350; }

/* A touch screen's text is larger. */
@media (width < 360px) {
  .forecast { font-size: 0.875rem; }
}
