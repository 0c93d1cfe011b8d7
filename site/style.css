@import "stet/look";

@palette { color: #2f6b45; gray: warm }

:root { --font-heading: "Iowan Old Style", "Palatino Linotype", Georgia, serif }

body { background: light-dark(#f5f1e8, #141613) }

main { display: grid; gap: 1rem; max-width: 86rem; margin-inline: auto; padding: 1rem clamp(0.5rem, 2vw, 1.5rem) 3rem }
main > * { min-width: 0 }

.masthead { display: flex; flex-wrap: wrap; align-items: baseline; gap: 0.25rem 1rem }
.masthead h1 { font-size: 1.75rem }
.masthead p { color: var(--muted-foreground) }

.scene {
  overflow: hidden;
  border-radius: 14px;
  color: #f2f6ee;
  background: url(/treeline.svg) bottom repeat-x, linear-gradient(#11241d, #214433);
}
