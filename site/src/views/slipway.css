.order :global(ul) { display: flex; flex-wrap: nowrap; gap: 6px; }

.order :global(li) {
  flex: 1;
  gap: 0;
  height: 48px;
  padding: 0 12px 0 2px;
  border: 2px solid var(--line);
  border-radius: 14px;
  background: white;
}

.hint { margin-inline-start: 4px; font-weight: 400; }
.entrant { display: flex; align-items: center; gap: 6px; font-weight: 700; }

@media (width < 600px) {
  .order { width: 100%; }
}

@media (width < 360px) {
  .order :global(ul) { gap: 4px; }
  .order :global(li) { padding-inline: 0 3px; }
  .entrant { gap: 3px; }
  .pennant { width: 16px; }
}
