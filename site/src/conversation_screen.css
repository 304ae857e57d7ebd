.conversation { display: grid; grid-template: auto minmax(0, 1fr) auto / minmax(0, 1fr) auto; min-height: 0; min-width: 0 }
.conversation > * { grid-column: 1 }
.conversation > aside { grid-area: 1 / 2 / -1; width: 16rem; overflow-y: auto; padding: 1.25rem 1rem; border-inline-start: 1px solid var(--border) }
.conversation > header { display: flex; align-items: center; gap: .5rem; padding: .75rem 1.25rem; border-bottom: 1px solid var(--border) }
.conversation > footer { display: grid; gap: .6rem; padding: .75rem 1.25rem; border-top: 1px solid var(--border) }
hgroup { flex: 1; min-width: 0 }
footer > .alert { margin: 0; padding-block: .5rem; font-size: .85rem }
h2 { overflow-wrap: anywhere }
.team { margin: 0; font-size: .85rem; overflow-wrap: anywhere }
.gone { margin: 0 }
.standing { display: flex; align-items: center; gap: .3rem; margin: 0; font-size: .85rem; font-weight: 500 }
.standing > :global(svg) { flex: none; width: 1rem; height: 1rem }
.scroller { overflow-y: auto; padding: 1rem 1.25rem; background: color-mix(in oklab, var(--muted) 55%, var(--background)) }
.earlier { display: flex; margin: 0 auto 1rem }
.later { display: flex; margin: 1rem auto 0 }
.join-bar > p { flex: 1 1 12rem }
.back, .show-members { display: none }

@media (max-width: 74rem) {
  .conversation > aside { display: none }
  .show-members { display: inline-flex }
}

@media (max-width: 52rem) {
  .back { display: inline-flex }
  .conversation > header, .conversation > footer, .scroller { padding-inline: .75rem }
}
