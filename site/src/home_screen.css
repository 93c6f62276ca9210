.projects { display: grid; grid-template-columns: repeat(auto-fill, minmax(min(19rem, 100%), 1fr)); gap: 1rem; padding: 0; list-style: none }
.projects:empty { display: none }

.card { position: relative; display: grid; grid-template-rows: 1fr auto auto; gap: 0.75rem; margin: 0 }
.card :is(h2, p) { margin: 0 }
.card:hover { border-color: var(--ring) }
.launch { font: 600 1.625rem/1.5 var(--font-heading) }

/* The link covers the whole card, apart from its button. */
h2 > a { color: inherit; text-decoration: none }
h2 > a::after { content: ""; position: absolute; inset: 0 }
.card button { position: relative }
