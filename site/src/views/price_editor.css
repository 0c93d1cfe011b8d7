.prices :global(.grades :is(td, th)) { height: auto; padding: 0.15rem; font-size: 0.78rem; white-space: normal }
th:not(:first-child) { width: 16%; text-align: center }
.grade { display: block; padding-inline: 0.1rem; font-size: 0.75rem }

/* The limits end here, and the prices begin. */
.prices :global(.grades tbody tr:nth-child(3) td) { border-bottom: 2px solid var(--muted-foreground) }

input { width: 100%; min-width: 0; height: 1.9rem; min-height: 0; padding: 0 0.4rem; border-color: var(--border); text-align: right; font-variant-numeric: tabular-nums }
.range { width: 100%; min-height: 1.9rem; padding: 0 0.2rem; font-size: 0.75rem; text-align: right; white-space: nowrap }
header .row { --gap: 0 }
.length { display: flex; align-items: center; justify-content: space-between }

form { display: flex; flex-flow: row wrap; align-items: center; gap: 0.5rem }
form input { width: 4rem }
form button { align-self: center }
