header { padding-block: 6px 2px; font-size: 2.8rem; text-align: center; }
h3 { margin: 4px 0 0; font-size: 1.3rem; font-weight: 800; }
h4 { margin: 0 0 2px; font-size: 1rem; font-weight: 800; }

.log {
  --silhouette-size: 54px;
  display: grid;
  grid-template-columns: auto 1fr;
  gap: 4px;
  padding: 8px 10px 8px 2px;
  border-radius: 12px;
  background: color-mix(in srgb, var(--boat) 18%, white);
}

.log button {
  display: flex;
  align-items: center;
  gap: 6px;
  width: 100%;
  min-height: 25px;
  color: var(--ink);
  opacity: 1;
}

.log button:enabled:hover .what { text-decoration: underline; }
.when { margin-inline-start: auto; color: #55606b; font-variant-numeric: tabular-nums; }

.mark {
  flex: none;
  width: 16px;
  height: 16px;
  border-radius: 50%;
  color: white;
  background: radial-gradient(var(--ink) 2px, transparent 3px);
  font-size: 11px;
  line-height: 16px;
  text-align: center;
}

.met { border: 3.5px solid var(--ink); background: white; }
.stalled { background: var(--ink); }
.stalled::before { content: "✕"; }
.docked { background: #0d7350; }
.docked::before { content: "✓"; }

.advice, .score { margin: 0; padding: 10px 12px; border-radius: 12px; font-weight: 700; }
.advice { background: #dff3fa; }
.score { background: #c9f7e3; text-align: center; }
