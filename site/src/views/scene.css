.scene {
  overflow: hidden;
  border-radius: 14px;
  color: #f2f6ee;
  background: url(/treeline.svg) left 0 bottom 5rem repeat-x, linear-gradient(#11241d, #214433);
}

header { display: flex; flex-wrap: wrap; justify-content: space-between; gap: 0.75rem 2rem; padding: 1rem 1.25rem }
h2 { margin: 0; font-size: 1.35rem }
.title { display: flex; flex: 1 1 22rem; flex-wrap: wrap; align-items: center; gap: 0.15rem 0.75rem }
.brief { flex-basis: 100%; margin: 0; color: #d5e2d8 }
.brief b { color: #ff9a57 }

@media (max-width: 48rem) { .scene { background-position: left 0 bottom 11rem, 0 0 } }
