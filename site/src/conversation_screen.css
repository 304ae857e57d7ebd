.conversation { display: grid; grid-template: auto minmax(0, 1fr) auto / minmax(0, 1fr); min-height: 0; min-width: 0 }
.conversation > header { display: flex; align-items: center; gap: .5rem; padding: .75rem 1.25rem; border-bottom: 1px solid var(--border) }
.conversation > footer { display: grid; gap: .6rem; padding: .75rem 1.25rem; border-top: 1px solid var(--border) }
hgroup { flex: 1; min-width: 0 }
h2 { overflow-wrap: anywhere }
.standing { display: flex; align-items: center; gap: .3rem; margin: 0; font-size: .85rem; font-weight: 500 }
.standing > :global(svg) { flex: none; width: 1rem; height: 1rem }
.scroller { overflow-y: auto; padding: 1rem 1.25rem; background: color-mix(in oklab, var(--muted) 55%, var(--background)) }
.earlier { display: flex; margin: 0 auto 1rem }
.back { display: none }

@media (max-width: 52rem) {
  .back { display: inline-flex }
  .conversation > header, .conversation > footer, .scroller { padding-inline: .75rem }
}
