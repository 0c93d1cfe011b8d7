.scene {
  overflow: hidden;
  border-radius: 14px;
  color: #f2f6ee;
  background: url(/treeline.svg) left 0 bottom 5rem repeat-x, linear-gradient(#11241d, #214433);
}

header { display: flex; flex-wrap: wrap; justify-content: space-between; gap: 0.75rem 2rem; padding: 1rem 1.25rem }
h2 { font-size: 1.35rem }

.tally { display: flex; flex-wrap: wrap; gap: 0.25rem clamp(0.9rem, 2.5vw, 2rem); margin: 0 }
.tally dt { color: #b4c9bb; font-size: 0.75rem }
.tally dd { margin: 0; font-size: clamp(1rem, 2vw, 1.25rem); font-weight: 600; font-variant-numeric: tabular-nums }
