@import "stet/look";

@palette { color: #2f6b45; gray: warm }

:root { --font-heading: "Iowan Old Style", "Palatino Linotype", Georgia, serif }

html, body { background: light-dark(#f5f1e8, #141613) }

main { display: grid; gap: 1rem; max-width: 100rem; margin-inline: auto; padding: 1rem clamp(0.5rem, 2vw, 1.5rem) 3rem }
main > * { min-width: 0 }

.masthead { display: flex; flex-wrap: wrap; align-items: baseline; gap: 0.25rem 1rem }
.masthead h1 { margin: 0; font-size: 1.75rem }
.masthead > p { color: var(--muted-foreground) }
.masthead > button { align-self: center; margin-left: auto }

.grade-veneer { --grade: #f7c443 }
.grade-sawlog { --grade: #86d17c }
.grade-pallet { --grade: #7cc4ee }
.grade-pulp { --grade: #cdaef0 }
.grade-waste { --grade: #a3a8a3 }
.grade { padding: 0.1rem 0.55rem; border-radius: 6px; color: #14201a; background: var(--grade); font-weight: 600; white-space: nowrap }

.figures { display: flex; flex-wrap: wrap; gap: 0.25rem clamp(0.9rem, 2.5vw, 2rem); margin: 0 }
.figures dt { color: light-dark(#5d665f, #b4c9bb); font-size: 0.75rem }
.figures dd { margin: 0; font-size: clamp(1rem, 2vw, 1.25rem); font-weight: 600; font-variant-numeric: tabular-nums }

.panel { display: grid; grid-template-columns: minmax(0, 1fr); align-content: start; gap: 0.75rem; --background: var(--card); padding: 1rem clamp(0.6rem, 2vw, 1rem); border: 1px solid var(--border); border-radius: 14px; background: var(--card) }
.panel > header { display: flex; flex-wrap: wrap; align-items: center; justify-content: space-between; gap: 0.5rem; min-height: 2rem }
.panel h2 { margin: 0; font-size: 1.1rem }

.controls { display: flex; flex-wrap: wrap; align-items: center; justify-content: space-between; gap: 0.75rem; padding: 0.75rem 1.25rem; background: #0006 }
.controls .row { --gap: 0.25rem; margin-left: auto }
.controls .primary { color: #14201a; background: #ff9a57; font-weight: 600 }
.controls .ghost { padding-inline: 0.5rem }

/* A stem that's any narrower than this has its marks too close together to hit. */
.scroller { display: grid; grid-template-columns: minmax(50rem, 1fr); overflow: auto hidden }

.desk { display: grid; grid-template-columns: minmax(0, 1fr); gap: 1rem }
.desk > div { display: contents }

/* In one column, the price list comes ahead of the tables. In two, it's beside the stem. */
.scene, .lessons, .prices { order: -1 }

@media (min-width: 78rem) {
  .desk { grid-template-columns: minmax(0, 1fr) 23rem }
  .desk > div { display: flex; flex-direction: column; gap: 1rem }
}
