.dish {
  display: flex;
  flex-wrap: wrap;
  place-content: center;
  gap: 2px;
  width: 184px;
  height: 48px;
  padding: 0 5px;
  border: 2px solid var(--line);
  border-radius: 24px;
  background: white;
  box-shadow: inset 0 3px 6px rgb(70 45 10 / 0.12);
}

.dab { width: 15px; transition: scale 0.2s; }
.heaped .dab { width: 9px; }
.taken { border: 1px dashed #a99b80; background: none; scale: 0.8; }
