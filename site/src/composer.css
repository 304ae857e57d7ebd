.composer { display: grid; grid-template-columns: minmax(0, 1fr) auto; align-items: end; gap: .5rem; max-width: none }
.composer > :global(:nth-child(n + 3)) { grid-column: 1 / -1 }
.composer > button { min-height: 2.2rem }
textarea { display: block; width: 100%; min-height: 0; max-height: 10rem; resize: none }
