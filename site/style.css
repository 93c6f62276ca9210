@import "stet/look";

/* The ink is blue, which leaves red and green to mean days lost and days won back. */
@palette { color: #2f4b9a }

:root {
  --font-heading: Charter, "Bitstream Charter", "Iowan Old Style", Georgia, serif;
  --lost: light-dark(#cf4b3f, #e5766b);
  --won: var(--success-mark);
}

/* The charts are drawn with backgrounds, which a printout would otherwise leave out. */
main { overflow-wrap: anywhere; print-color-adjust: exact }
main > form.card { max-width: 32rem }
.eyebrow { margin: 0; font-weight: 600; color: var(--primary-text) }
.halves { --column-width: 22rem }
.list:empty { display: none }
.nowrap { white-space: nowrap }
@media (width < 48rem) { .stats dt + dd { font-size: 1.375rem } }

/* Signing in */
.doorway { max-width: 26rem; margin-inline: auto; padding: 12vh 1rem 2rem }
.doorway > .brand { display: flex; align-items: center; gap: 0.5rem; font: 600 1.375rem var(--font-heading); text-decoration: none }
.shell .doorway > .brand { display: none }
.sign-in { width: 100%; max-width: 24rem; margin-inline: auto }
.signed-out { visibility: hidden }
.sign-in-again { width: 26rem; border: 0; background: none; box-shadow: none }
.sign-in-again[open] { display: grid; gap: 1rem }
.sign-in-again > .row { order: -1 }
.sign-in-again::backdrop { background: var(--background) }

/* Forms */
.field-pair { display: flex; gap: 1rem }
.field-pair > * { flex: 1; min-width: 0 }
.task-picker { --gap: 0.375rem }
.task-picker .field-error { flex-basis: 100%; padding-inline: 0.375rem }
.impact { display: grid; gap: 0.5rem }
.impact > p { margin: 0 }
.impact:empty { position: absolute }
.draft-notice { background: var(--selected) }
.draft-notice small { display: block }

/* Tables and the ledger's entries */
.task-cell { min-width: 11rem }
.after-cell { min-width: 8rem }
.timeline-cell { width: 30% }
/* On a tablet the dates make way for the timeline, which has them in its tooltips. */
@media (48rem < width < 64rem) { .dates-cell, th:has(.dates-header) { display: none } }
@media (48rem < width < 72rem) {
  tr:has(.after-cell) > :is(.task-cell, .after-cell) { min-width: 6rem }
  tr > :has(+ .timeline-cell) { padding-left: 0.5rem }
}
.reason-cell { width: 38%; min-width: 14rem }
.entry-cell { min-width: 9.5rem }
.two-lines > * { display: block }
.two-lines > small { color: var(--muted-foreground) }
.move { white-space: nowrap; font-variant-numeric: tabular-nums }
.entries > li { align-items: start; flex-wrap: nowrap }
.entries > li > .entry-end { display: grid; flex: none; gap: 0.5rem; justify-items: end }
.entries p { margin-block: 0.125rem; white-space: pre-line }
