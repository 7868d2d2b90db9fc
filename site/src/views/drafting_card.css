.side-card { gap: 8px; padding-top: 14px; grid-template-columns: minmax(0, 1fr); }
button, select, input, .picker :global(button) { height: 44px; font-weight: 700; }
button.icon, .picker :global(button) { flex: none; width: 44px; }

.picker, .field, .extras { display: flex; align-items: center; gap: 6px; }
select { flex: 1; min-width: 0; font-size: 1.05rem; }
.label { flex: 1; font-size: 1rem; font-weight: 700; line-height: 1.2; }
small { display: block; color: #55606b; font-size: 0.8rem; font-weight: 400; }
input { flex: none; width: 68px; padding-inline: 4px; font-size: 1.1rem; text-align: center; }
hr { width: 100%; margin: 0; border-color: var(--line); }
.extras button { flex: 1; padding-inline: 4px; }
.forecasts { display: grid; gap: 4px; }

.remark {
  display: grid;
  place-items: center;
  min-height: 28px;
  margin: 4px 0 0;
  padding: 2px 10px;
  border-radius: 10px;
  background: var(--paper);
  font-weight: 700;
  line-height: 1.25;
  text-align: center;
}

.refusal { color: white; background: var(--refusal); }

/* There's room for two lines, so that a refusal doesn't move the button that was pressed. */
@media (width < 900px) {
  .remark { min-height: 42px; }
}
