/* A reversed row starts out scrolled to its end, where the forecast is. */
.scroller { display: flex; flex-direction: row-reverse; overflow-x: auto }
/* The hint only has a height while the columns are too wide to fit. */
.scroll-hint { container-type: inline-size; margin-block: 0 }
.scroll-hint > p { height: clamp(0px, (var(--columns) * 5.5rem - 100cqw) * 1000, 1.5rem); overflow: hidden; margin: 0; font-size: 0.875rem; font-weight: 600; color: var(--primary-text) }
.waterfall { flex: 1 0 0; min-width: min-content; display: grid; grid-auto-flow: column; grid-auto-columns: minmax(5.5rem, 1fr); margin: 0; padding: 0; list-style: none; text-align: center }
.waterfall > li { margin: 0 }
.label { display: -webkit-box; -webkit-box-orient: vertical; -webkit-line-clamp: 2; overflow: hidden; height: 2.5em; padding-inline: 0.25rem; font-size: 0.8125rem; line-height: 1.25 }
small { display: block; font-size: 0.75rem; color: var(--muted-foreground) }

.plot { position: relative; height: 11rem; margin-block: 1.5rem 0.625rem }
.plot > * { position: absolute }
.level { inset-inline: 0; border-bottom: 1px dashed var(--input) }
li:last-child .joint { display: none }
.joint { left: 78%; width: 44%; border-bottom: 1px solid var(--input) }
.step { inset-inline: 22%; min-height: 3px; border-radius: 3px; background: var(--chart-1) }
.step.lost { background: var(--lost) }
.step.won { background: var(--won) }
.step > b { position: absolute; inset-inline: -1rem; bottom: 100%; font-variant-numeric: tabular-nums }
