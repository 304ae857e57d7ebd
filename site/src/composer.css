.composer { display: grid; grid-template-columns: minmax(0, 1fr) auto; align-items: end; gap: .5rem; max-width: none }
.composer > :global(:nth-child(n + 3)) { grid-column: 1 / -1 }
.sending { display: flex; align-items: center; justify-content: end; gap: .75rem }
.sending > button { min-height: 2.2rem }
.sending > label { font-size: .85rem; white-space: nowrap }
textarea { display: block; width: 100%; min-height: 0; max-height: 10rem; resize: none }

/* The box would leave too little room to write, so it and Send go underneath. */
@media (max-width: 64rem) {
  .composer:has(label) { grid-template-columns: minmax(0, 1fr) }
}
