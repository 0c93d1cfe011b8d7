h3 { position: sticky; left: 0; justify-self: start; max-width: 92vw; padding: 0.25rem 1.25rem; font-size: 0.95rem }
h3 span { margin-left: 0.5rem; color: #b4c9bb; font-size: 0.85rem; font-weight: 400 }

.loss rect { fill: #c2371d }
.loss text { fill: #fff; font-size: 13px; font-weight: 700; text-anchor: middle }

.verdict { display: flex; align-items: center; gap: 1rem; --tone: #ffab8f }
.verdict.perfect { --tone: #f7c443 }
.verdict p { display: grid }
.verdict strong { color: var(--tone); font-size: 1.25rem }
.marks { padding: 0.2rem 0.75rem; border: 2px solid var(--tone); border-radius: 10px; font-size: 1.75rem; white-space: nowrap }
.marks small { font-size: 0.8rem; font-weight: 400; color: inherit }
.perfect .marks { color: #14201a; background: var(--tone) }

/* The best division is fed through from the butt, as a harvester would. */
@media (prefers-reduced-motion: no-preference) {
  .best { animation: feed 0.7s ease-out }
}

@keyframes feed {
  from { clip-path: inset(0 100% 0 0) }
  to { clip-path: inset(0) }
}
