.my-trays {
  height: 44px;
  border: 2px solid var(--line);
  color: var(--ink);
  background: var(--paper);
  font-weight: 800;
}

.my-trays.current { border-color: var(--ink); color: white; background: var(--ink); }

.shelf { width: min(460px, 100vw - 16px); max-width: none; padding: 14px; color: var(--ink); }
.heading { display: flex; align-items: center; gap: 10px; }
.heading .hint { flex: 1; }
h2 { margin: 0; font-weight: 800; outline: none; }
button { min-width: 44px; min-height: 44px; }
.new { width: 100%; font-size: 1.05rem; font-weight: 800; }
.new + .hint { margin-top: 6px; text-align: center; overflow-wrap: anywhere; }

ul { display: grid; gap: 6px; margin: 10px 0; padding: 0; list-style: none; outline: none; }

li {
  display: flex;
  align-items: center;
  min-width: 0;
  margin: 0;
  border: 2px solid var(--line);
  border-radius: 14px;
  background: var(--paper);
}

li.current { border-color: var(--ink); }
.open { flex: 1; padding: 6px 12px; overflow: hidden; font-size: 1.05rem; text-align: start; }
.name { display: block; font-weight: 800; overflow-wrap: anywhere; }

form { flex: 1; display: flex; flex-flow: row wrap; gap: 6px; min-width: 0; padding: 6px; }
form input { width: 100%; height: 44px; font-size: 1rem; }
form button { flex: 1; }
form p { width: 100%; margin: 0; color: var(--refusal); font-weight: 700; }

@media (width < 900px) {
  .my-trays { width: 100%; }
}
