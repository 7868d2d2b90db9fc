.boats { display: flex; gap: 0; }

.boats :global([role="tab"]) {
  flex: 1;
  justify-content: center;
  font-size: 1rem;
  font-weight: 700;
}

.work { display: grid; gap: 8px; margin: 0; padding: 0; }

.tools { display: flex; align-items: center; gap: 4px; }
.segmented { flex: 1; }
.segmented button { flex: 1; height: 34px; font-weight: 700; }

/* A touch screen's text is larger, and its wider Undo and Redo leave the tools less room. */
@media (width < 360px) {
  .segmented button { flex: auto; padding-inline: 2px; font-size: 0.875rem; }
}
