.bench { position: relative; cursor: crosshair }
#wood-ahead { position: absolute; bottom: 0; width: 1px; height: 1px }

.outline { fill: var(--grade); fill-opacity: 0.3; stroke: var(--grade); stroke-width: 2.5 }
.pith { fill: none; stroke: #7d5636 }
.chord { stroke: #14201a; stroke-dasharray: 5 4 }
.saw { stroke: #ff8a4c; stroke-width: 2; stroke-dasharray: 6 3 }

.cut { position: absolute; inset-block: 0 }
.cut:hover, .cut:focus-within { z-index: 1 }

.handle, .remove { position: absolute; display: grid; place-items: center; width: 24px; height: 24px; min-height: 0; padding: 0; border-radius: 50% }
.handle { translate: -50% -50%; color: #14201a; background: #fff; box-shadow: 0 1px 4px #0008; cursor: ew-resize; touch-action: none }
.remove { bottom: 16px; translate: -50%; color: #fff; background: #b3361f; opacity: 0 }
.cut:hover .remove, .cut:focus-within .remove { opacity: 1 }

/* A finger can't hover, so there the button is always shown. */
@media (hover: none) { .remove { opacity: 1 } }
