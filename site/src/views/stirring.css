.segmented { flex: none; margin-inline-start: auto; white-space: nowrap; }
button { font-weight: 700; }
