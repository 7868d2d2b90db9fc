.copy-to { display: flex; align-items: start; gap: 10px; }
.copy-to > :global(button) { flex: none; height: 44px; font-weight: 700; }
.twin { display: flex; align-items: center; gap: 8px; height: 44px; font-weight: 700; }

/* Three lines are no taller than the button, so a report moves nothing, even on a phone. */
p { align-self: center; margin: 0; font-size: 0.8rem; font-weight: 700; line-height: 1.14; }
.refusal { color: var(--refusal); }
