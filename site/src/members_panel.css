.panel, ul { display: grid; grid-template-columns: minmax(0, 1fr); gap: .75rem; align-content: start }
ul { margin: 0 0 .75rem; padding: 0; list-style: none }
li { margin: 0 }
.members > li { align-items: start }
h3 { font-size: .75rem; letter-spacing: .04em; text-transform: uppercase; color: var(--muted-foreground) }
.name { font-weight: 500 }
.badge { margin-top: .2rem }
