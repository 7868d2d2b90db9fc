ul { display: grid; gap: 6px; margin: 0; padding: 0; list-style: none; outline: none; }
li { display: flex; align-items: center; gap: 4px; margin: 0; }
li button { width: 28px; min-width: 0; height: 38px; padding: 0; color: var(--ink); }

.letter { display: grid; place-items: center; width: 24px; font-size: 0.85rem; font-weight: 800; }

.stepper {
  display: flex;
  flex: 1 1 136px;
  align-items: center;
  justify-content: space-between;
  border-radius: 10px;
  background: #f3ecdc;
  font-size: 0.85rem;
  font-weight: 700;
  white-space: nowrap;
}

.soapy { flex-basis: 116px; background: #c9f7e3; }
