.levels { display: flex; gap: 4px; overflow: visible; border: none; box-shadow: none; }

.levels :global([role="tab"]) {
  flex: 1;
  justify-content: center;
  width: 46px;
  min-width: 0;
  height: 44px;
  padding: 0;
  border: 2px solid var(--line);
  border-radius: 12px;
  color: var(--ink);
  background: var(--paper);
  box-shadow: none;
}

.levels :global([aria-selected="true"]) {
  --unearned: #566b80;
  border-color: var(--ink);
  color: white;
  background: var(--ink);
}

.level { font-size: 0.65rem; text-align: center; }
strong { display: block; font-size: 1.05rem; line-height: 1.2; }

@media (width < 900px) {
  .levels { width: 100%; }
}
