.boats { display: flex; gap: 0; }

.boats :global([role="tab"]) {
  flex: 1;
  justify-content: center;
  font-size: 1rem;
  font-weight: 700;
}

.work { display: grid; gap: 8px; margin: 0; padding: 0; }

.forecast { display: flex; align-items: center; gap: 6px; margin: 0; font-weight: 700; }
.forecast.good { color: #0d7350; }
