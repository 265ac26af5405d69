.stats { display: grid; grid-template-columns: repeat(3, 1fr) }
.stats > div { padding-top: 0; border: 0 }
.stats .fraction { font-size: clamp(1.6rem, 4vw, 2.4rem) }

.bar { display: flex; height: 4.5rem; overflow: hidden; border-radius: var(--radius); print-color-adjust: exact }
.part { position: relative; display: grid; align-content: center; container-type: inline-size }
.part + .part::before { content: ""; position: absolute; inset-block: 0; width: min(2px, 20%); background: var(--background) }
.part > * { overflow: hidden; padding-inline: 0.6rem 0.2rem; text-overflow: ellipsis; white-space: nowrap }
.part > span { font-size: 0.8rem }
.part-inherits { background: var(--primary); color: var(--primary-foreground) }
.part-held { background: var(--held-stripes) }
.part-without_heir { background: var(--muted) }

@container (width < 3.6rem) { .part > span { visibility: hidden } }
@container (width < 3rem) { .part > b { visibility: hidden } }

.unsettled { padding: 0.75rem 1rem; border-radius: var(--radius); background: var(--held-wash) }
.footnote { flex: 1 }

@media print { button, .button, .screen-only { display: none } }
