.share { display: flex; gap: 0.4rem }
.share input { flex: 1; width: 0; min-width: 0; font-size: 0.75rem }
