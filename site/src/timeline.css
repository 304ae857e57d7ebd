.timeline { display: grid; grid-template-columns: minmax(0, 1fr); gap: .8rem; max-width: 48rem; margin: 0 auto; padding: 0; list-style: none }
.timeline > li { margin: 0 }
.day, .notice { text-align: center; font-size: .8rem; color: var(--muted-foreground) }
.day { display: flex; align-items: center; gap: .75rem; font-weight: 600 }
.day::before, .day::after { content: ""; flex: 1; border-top: 1px solid var(--border) }

.message { display: flex; align-items: start; gap: .6rem }
.message > div { display: grid; justify-items: start; gap: .2rem; max-width: min(34rem, 85%) }
.byline { display: flex; align-items: baseline; gap: .5rem; margin: 0; font-size: .8rem }
time, .witnesses, .mailed { font-size: .75rem; color: var(--muted-foreground) }
.mailed { display: flex; align-items: center; gap: .3rem }
.mailed > :global(svg) { width: .85rem; height: .85rem }
.bubble {
  margin: 0; padding: .5rem .8rem; white-space: pre-wrap; overflow-wrap: anywhere;
  background: var(--card); border: 1px solid var(--border); border-radius: .25rem 1rem 1rem;
}
.mine { flex-direction: row-reverse }
.mine > div { justify-items: end }
.mine .bubble { color: var(--primary-foreground); background: var(--primary); border-color: transparent; border-radius: 1rem .25rem 1rem 1rem }
