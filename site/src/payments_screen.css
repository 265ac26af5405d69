h2 { margin: 0; break-after: avoid }
.stats { display: flex; flex-wrap: wrap; gap: 0.75rem 2rem; margin: 0 }
.stats > div { flex: none; padding: 0; border: 0 }
.stats dd { font-size: clamp(1.3rem, 4vw, 1.9rem) }

@media print { button, .screen-only { display: none } }
