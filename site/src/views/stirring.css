.segmented { position: absolute; inset: auto auto 2px 50%; translate: -50%; white-space: nowrap; }
button { font-weight: 700; }
