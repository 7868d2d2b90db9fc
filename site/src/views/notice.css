.notice {
  display: flex;
  align-items: center;
  justify-content: space-between;
  margin: 0 0 10px;
  padding: 4px 4px 4px 14px;
  border: 2px solid #e0a92e;
  border-radius: 14px;
  background: #fff0c4;
  font-weight: 700;
}

button { flex: none; width: 44px; height: 44px; }
