.chain { padding: 0; list-style: none }
.chain > li { position: relative; display: flex; align-items: start; gap: 0.75rem; margin: 0; padding: 0 0 1rem 1.75rem }
.chain > li > div { flex: 1; min-width: 0 }
.chain small { display: block; color: var(--muted-foreground) }

/* Each task has a ring, which is filled once it's finished, and a line down to the next. */
.chain > li::before, .chain > li:not(:last-child)::after { content: ""; position: absolute; box-sizing: border-box }
.chain > li::before { left: 0; top: 0.2rem; width: 14px; height: 14px; border: 3px solid var(--chart-1); border-radius: 50% }
.chain > li.finished::before { background: var(--chart-1) }
.chain > li::after { left: 6px; top: calc(0.2rem + 14px); bottom: -0.2rem; border-left: 2px solid var(--chart-1) }
