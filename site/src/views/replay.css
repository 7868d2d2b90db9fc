.player {
  flex: 100 1 300px;
  display: flex;
  align-items: center;
  gap: 10px;
  height: 56px;
  padding-inline: 10px 14px;
  border: 2px solid var(--line);
  border-radius: 16px;
  background: white;
}

input[type="range"] { flex: 1; width: 0; min-width: 0; }
label { font-weight: 700; }
.clock { min-width: 3em; font-weight: 700; font-variant-numeric: tabular-nums; text-align: end; }
.skip { margin-inline-start: auto; }

.back {
  flex: 1;
  height: 56px;
  border: 2px solid var(--ink);
  border-radius: 16px;
  color: var(--ink);
  background: white;
  font-size: 1.05rem;
  font-weight: 800;
}
