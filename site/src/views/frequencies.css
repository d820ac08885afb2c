.speed { display: flex; align-items: center; gap: 8px; }
.speed .input { width: 9rem; }
.rates, .signatures { --background: var(--card); }
