.start { align-content: start; width: 100%; max-width: 40rem; margin-inline: auto; padding: 1.5rem 1.25rem }
fieldset, .scrolls { display: grid; grid-template-columns: minmax(0, 1fr); gap: .4rem }
fieldset > p { margin: 0; font-size: .85rem }
.scrolls { max-height: 17rem; overflow-y: auto }
.choice { display: flex; flex-wrap: wrap; align-items: center; gap: .25rem .75rem; padding: .5rem .75rem; border: 1px solid var(--border); border-radius: var(--radius); cursor: pointer }
.choice:has(:checked) { border-color: var(--primary); background: color-mix(in oklab, var(--primary) 7%, transparent) }
.choice > input { margin: 0 }
.choice > .person { flex: 1 1 11rem }
.verdict { display: flex; align-items: center; gap: .4rem; margin: 0; margin-inline-end: auto }
.verdict > :global(svg) { width: 1.1rem; height: 1.1rem }
footer { align-items: center }
