h2 { margin: 0; break-after: avoid }
.stats { display: flex; flex-wrap: wrap; gap: 0.75rem 2rem; margin: 0 }
.stats > div { flex: none; padding: 0; border: 0 }
.stats dd { font-size: clamp(1.3rem, 4vw, 1.9rem) }

.entries { margin-top: 2rem }
.search { display: flex; flex-direction: row; align-items: start; gap: 0.5rem }
.search > div { flex: 1; min-width: 0 }
.search input { width: 100% }
.found { break-after: avoid }
.found p { max-width: none; margin: 0; white-space: pre-wrap }
.found b { display: inline-block }

/* It then leaves no gap, but is still there for a screen reader to follow. */
.found:empty { position: absolute }

@media print {
  button, .screen-only { display: none }
  .stack :global(.with-buttons :is(col, th, td):last-child) { display: none }

  /* The largest amounts then fit a sheet, and a long reference doesn't squeeze the date. */
  .stack :global(:is(table, th, td small)) { font-size: 9pt }
  .stack :global(td:not(.wrap)) { white-space: nowrap }
  .stack :global(.wrap) { min-width: 4rem }
}
