button { height: 44px; font-weight: 700; }
ol { display: grid; gap: 3px; margin: 0; padding: 0; list-style: none; }
ol:empty { margin-top: -8px; }

li {
  display: flex;
  flex-wrap: wrap;
  justify-content: space-between;
  gap: 0 8px;
  margin: 0;
  padding: 4px 10px;
  border-radius: 10px;
  background: #f3ecdc;
}

.won { background: #c9f7e3; }
