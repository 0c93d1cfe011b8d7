ol { display: grid; grid-template-columns: repeat(auto-fit, minmax(13rem, 1fr)); gap: 1rem 2.5rem; margin: 0; padding-left: 1.2rem }
li::marker { color: var(--primary-text); font-weight: 700 }

.logs :global(:is(td, th)) { padding-inline: 0.5rem }
.grade { display: inline-block; min-width: 4.2rem; text-align: center }
.reason { margin-left: 0.5rem }
.class-note { display: block; margin-top: 0.15rem; white-space: normal }

@media (max-width: 48rem) {
  .logs :global(:is(td, th)) { padding-inline: 0.2rem; font-size: 0.7rem }
  .grade { min-width: 0 }
  .reason { display: block; margin: 0; font-size: 0.65rem; white-space: normal }
  .class-note { font-size: 0.65rem }
}
