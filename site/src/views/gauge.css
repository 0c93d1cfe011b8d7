.gauge { display: flex; flex-wrap: wrap; align-items: center; gap: 0.25rem 1rem; padding: 0.25rem 1.25rem 0.5rem }
.figures { flex: 0 1 22rem; display: grid; grid-template-columns: repeat(4, 1fr); gap: 0 }
.figures dd { font-size: 1rem }
p { display: flex; align-items: center; gap: 0.6rem; color: #d5e2d8 }
.hint { flex: 1 }
.sale { flex: 1 1 15rem }
.sale p { margin: 0 }
.class-note { display: block; min-height: 1lh; margin-top: 0.3rem; font-size: 0.75rem; line-height: 1.25 }

svg { flex: none; width: 3.25rem }
.bark { fill: #f0d9a8; stroke: #7d5636; stroke-width: 24 }
.ring { fill: none; stroke: #d6b476; stroke-width: 6 }
.core { fill: #7c2d12 }

/* The height is fixed, so that the keys don't move under a finger at the first cut. */
@media (max-width: 64rem) { .gauge.has-classes { height: 6rem } }
@media (max-width: 48rem) {
  .gauge { height: 6rem; column-gap: 0.5rem }
  .gauge.has-classes { height: 9rem }
  .figures { flex: 1 1 calc(100% - 4rem) }
}
