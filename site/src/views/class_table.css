h3 { margin: 0.25rem 0 0; font-size: 0.95rem }
h3 small { font-family: var(--font-sans); font-weight: 400 }

/* Nine lengths fit on a phone. On a narrower screen they scroll, beside their classes. */
.classes :global(:is(td, th)) { height: auto; padding: 0.15rem 1px; white-space: normal }
.classes :global(.pin-first) { scroll-padding-left: 5rem }
.classes th { font-size: 0.72rem }
th:first-child { width: 4.5rem }
th:not(:first-child) { text-align: center }

.title { display: flex; align-items: center; justify-content: space-between; font-size: 0.72rem; white-space: nowrap }
.unused { display: block; font-size: 0.65rem; line-height: 1 }
.classes :global(tr:has(.unused)) :is(b, input) { color: var(--muted-foreground); text-decoration: line-through }

input { width: 100%; min-width: 1.65rem; height: 1.9rem; min-height: 0; padding: 0 0.4rem; border-color: var(--border); text-align: right; font-variant-numeric: tabular-nums }
.classes input { padding: 0; font-size: 0.78rem; text-align: center }
.title :global(button) { width: 1.5rem; min-width: 0 }

form { display: flex; flex-flow: row wrap; align-items: center; gap: 0.5rem; margin-top: 0.75rem }
form input { width: 4rem }
form button { align-self: center }
