.pause {
  display: grid; gap: .4rem; max-height: 38dvh; overflow-y: auto; padding: .8rem 1rem;
  border: 1px solid light-dark(#ecc873, #6b5214); border-radius: var(--radius);
  background: light-dark(#fff8e3, #2b2209);
}
h3 { display: flex; gap: .5rem; font-size: 1rem; color: light-dark(#6f4a00, #f5d27c) }
h3 > :global(svg) { flex: none; width: 1.25rem; height: 1.25rem }
p, ul, li { margin: 0 }
ul { display: grid; gap: .2rem; padding: 0; list-style: none }
li { display: flex; align-items: center; gap: .6rem; min-height: 1.75rem }
li::before { content: "→"; color: light-dark(#6f4a00, #f5d27c) }
li > span { flex: 1 }
