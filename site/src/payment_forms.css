.round { display: flex; flex-flow: row wrap; align-items: center; gap: 0.5rem 0.75rem; max-width: none; padding: 0.75rem 1rem; border-radius: var(--radius); background: var(--muted) }
.round label { display: flex; flex-wrap: wrap; align-items: center; gap: 0.4rem }
.round input { width: 4rem }
.payouts { max-height: 35vh; overflow-y: auto }
.payouts .number { flex: none }

@media print {
  .round { display: none }
  .payouts { max-height: none }
}
