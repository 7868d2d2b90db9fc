.own { flex-flow: row wrap; align-items: center; gap: 6px; }
.title { flex: 100 1 200px; display: flex; align-items: center; gap: 10px; min-width: 0; font-size: 1.2rem; }
.title h2 { overflow: hidden; white-space: normal; overflow-wrap: anywhere; }
.title > :global(.stars) { flex: none; }
.segmented { flex: 1 0 auto; white-space: nowrap; }
.segmented button { flex: 1; font-weight: 700; }
.copy { flex: none; width: 108px; padding: 0; font-weight: 700; }
textarea { width: 100%; max-height: 40dvh; word-break: break-all; }
.done { width: 100%; height: 44px; margin-top: 10px; }

@media (width < 900px) {
  .segmented button { height: 40px; }
  .copy { height: 44px; }
}
