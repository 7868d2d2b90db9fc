.patterns { display: grid; grid-template-columns: repeat(5, 1fr); gap: 5px; }

.patterns button {
  flex-direction: column;
  gap: 0;
  height: auto;
  padding: 4px 0;
  font-size: 0.8rem;
}

.patterns [aria-pressed="true"] { border-color: var(--ink); box-shadow: 0 0 0 1px var(--ink); }

.options { display: flex; align-items: center; gap: 6px; }
.options label { margin-inline-end: auto; font-weight: 700; }

/* At a touch screen's larger size, Smaller would cover Fold. */
@media (width < 360px) {
  .options label, .options button { font-size: 0.875rem; }
  .options button { padding-inline: 6px; }
}
