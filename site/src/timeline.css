.axis, .track { position: relative; width: 100%; min-width: 10rem }
.axis { height: 1.25rem; font-size: 0.75rem; font-weight: 400; color: var(--muted-foreground) }
.axis > span { position: absolute; padding-left: 0.25rem; border-left: 1px solid var(--input); white-space: nowrap }
@media (width < 72rem) { .axis > span:nth-child(even) { display: none } }

.track { height: 2rem }
.track > i { position: absolute }
.bar { top: 0.45rem; height: 0.8rem; min-width: 2px; border-radius: 3px; background: color-mix(in srgb, var(--chart-1) 35%, var(--background)) }
.bar.controlling { background: var(--chart-1) }
.as-promised { top: 1.4rem; height: 3px; border-radius: 2px; background: var(--input) }
.deadline { border-left: 2px dashed var(--destructive) }
.today { border-left: 2px solid var(--warning-mark) }
.track > .deadline, .track > .today { inset-block: -0.65rem; margin-left: -1px }
@media (width < 48rem) { .track > .deadline, .track > .today { inset-block: 0 } }

.legend { --gap: 0.25rem 1.25rem; padding: 0; list-style: none; font-size: 0.8125rem }
.legend li { display: flex; align-items: center; gap: 0.4rem }
.legend .bar, .legend .as-promised { width: 1.25rem }
.legend .deadline, .legend .today { height: 1rem }
