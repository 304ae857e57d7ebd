.inbox {
  display: grid; grid-template-columns: minmax(17rem, 22rem) minmax(0, 1fr);
  height: calc(100dvh - var(--look-bars));
}
.pane { display: grid; min-height: 0; overflow-y: auto }
.listing {
  display: flex; flex-direction: column; gap: .75rem; min-height: 0; padding: 1rem .75rem 0;
  border-inline-end: 1px solid var(--border);
}
.listing > header { display: flex; align-items: center; justify-content: space-between; min-height: 2.25rem; padding-inline-start: .5rem }
.listing h1 { margin: 0; font-size: 1.25rem }
.listing ul { overflow-y: auto; margin: 0 -.25rem; padding: .25rem .25rem 1rem; list-style: none }
.listing li { margin: 0 0 2px }
.listing li > a { display: grid; grid-template-columns: minmax(0, 1fr); gap: .15rem; padding: .65rem .6rem; border-radius: var(--radius); color: inherit; text-decoration: none }
.listing li > a:hover { background: var(--muted) }
.listing li > a[aria-current] { background: color-mix(in oklab, var(--primary) 12%, transparent) }
.line { display: flex; align-items: center; gap: .4rem }
.line > :global(time) { flex: none; font-size: .75rem; color: var(--muted-foreground) }
.subject, .players, .preview { flex: 1; min-width: 0; overflow: hidden; text-overflow: ellipsis; white-space: nowrap }
.players, .preview { font-size: .85rem }
.unread { min-width: 1.3rem; padding: 0 .35rem; border-radius: 1rem; text-align: center; font-size: .75rem; font-weight: 700; line-height: 1.3rem; color: var(--primary-foreground); background: var(--primary) }
a:has(.unread) .preview { color: inherit; font-weight: 500 }
.preview { color: var(--muted-foreground) }

.intro { display: grid; place-content: center; justify-items: center; gap: .75rem; padding: 2rem; text-align: center }
.intro > :global(svg) { width: 4.5rem; height: 4.5rem; padding: 1rem; border-radius: 50%; color: var(--primary-text); background: color-mix(in oklab, var(--primary) 12%, transparent) }
.intro p { max-width: 26rem; color: var(--muted-foreground) }

/* A phone shows the list or the conversation, and not both. */
@media (max-width: 52rem) {
  .inbox { grid-template-columns: minmax(0, 1fr) }
  .listing { border: 0 }
  .inbox.has-open > .listing, .inbox:not(.has-open) > .pane { display: none }
}
