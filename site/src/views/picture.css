svg { display: block; width: 100%; user-select: none }

.wood { fill: #f0d9a8; stroke: #7d5636; stroke-width: 7; stroke-linejoin: round; paint-order: stroke }
.grain { fill: none; stroke: #d6b476; stroke-width: 0.7 }
.rot { fill: #7c2d12 }
.crown { fill: #4a8a55 }
.crown:nth-of-type(even) { fill: #3a7348 }

.ruler line { stroke: #7f9c8b }
.ruler text { fill: #b4c9bb; font-size: 12px; text-anchor: middle }
.ruler .diameter { fill: #f0d9a8 }

.piece polygon { fill: var(--grade); opacity: 0.6 }
.piece.grade-waste polygon { opacity: 0.85 }
.piece rect { fill: var(--grade) }
.piece text { fill: #14201a; font-size: 14px; text-anchor: middle }
.piece .money { font-weight: 700 }
.piece line { stroke: #fff; stroke-width: 2 }

.tint { fill: var(--grade); stroke: #14201a; stroke-width: 3 }
@media (min-width: 52rem) { .overview { display: none } }
