.bars { display: grid; grid-template-columns: repeat(16, 1fr); align-items: end; gap: 4px; height: 5rem; margin-top: 1.25rem; border-bottom: 1px solid var(--border) }
.bars div { position: relative; border-radius: 4px 4px 0 0; background: #5fa868 }
.bars .picked { background: #f08a45 }
.bars span { position: absolute; inset: auto 0 100%; font-size: 0.7rem; text-align: center }

.record :global(:is(td, th)) { padding-inline: clamp(0.15rem, 1vw, 0.75rem) }

@media (max-width: 48rem) {
  .record :global(:is(td, th)) { font-size: 0.75rem; white-space: normal }
}
