.totals > li { flex-wrap: nowrap; align-items: center }
.totals > li > div { flex: 1; min-width: 0 }
.bars { display: flex; flex: 0 0 36%; height: 0.875rem }
.bars > .won { background: var(--won); border-radius: 3px 0 0 3px }
.bars > .lost { background: var(--lost); border-radius: 0 3px 3px 0 }
.net { flex: none; min-width: 2.5rem; text-align: end }
.sum { font-weight: 600; border-bottom: 3px double var(--foreground) }
