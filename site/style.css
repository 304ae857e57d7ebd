@import "stet/look";

/* The build works out the page's colors from this one, which is the green of a pitch. */
@palette { color: #15733f }

:root { --radius: 10px; --pitch: #12522f; --pitch-stripe: #145c35 }

.brand { display: inline-flex; align-items: center; gap: .5rem; font-weight: 700; text-decoration: none }
.shell > header { padding-inline: 1.25rem }
main.narrow { max-width: 38rem; margin-inline: auto }
main.narrow > form { max-width: none }
.me { display: flex; align-items: center; gap: .6rem; margin-inline-start: auto; color: inherit; text-decoration: none }

/* Signing in */
.welcome { display: grid; grid-template-columns: 1.2fr 1fr; align-items: center; min-height: 100dvh }
.pitch {
  position: relative; overflow: hidden; align-self: stretch;
  display: grid; align-content: center; gap: 1.25rem; padding: clamp(1.5rem, 6vw, 6rem);
  color: white;
  background: repeating-linear-gradient(90deg, var(--pitch) 0 5rem, var(--pitch-stripe) 5rem 10rem);
}
/* The center circle. */
.pitch::after {
  content: ""; position: absolute; inset: 50% -9rem auto auto; translate: 0 -50%;
  width: 18rem; aspect-ratio: 1; border: 4px solid #ffffff26; border-radius: 50%;
}
.pitch .brand, .pitch .brand svg { color: inherit }
.pitch h1, .pitch p { margin: 0 }
.pitch h1 { font-size: clamp(2rem, 4.5vw, 3.5rem); line-height: 1.05 }
.pitch p { max-width: 27rem; font-size: 1.125rem; color: #d9efe1 }
.sign-in { width: 100%; max-width: 26rem; margin-inline: auto; padding: 1.5rem }
.signed-out { visibility: hidden }
.sign-in-again { width: 26rem; border: 0; background: none; box-shadow: none }
.sign-in-again[open] { display: grid; gap: 1rem }
.sign-in-again > .row { order: -1 }
.sign-in-again::backdrop { background: var(--background) }

@media (max-width: 48rem) {
  .welcome { grid-template-columns: 1fr; align-content: start }
}

/* Parts that several screens use */
.person { display: flex; align-items: center; gap: .7rem; min-width: 0 }
.person > div { min-width: 0 }
.person small { display: block; color: var(--muted-foreground); font-weight: 400 }
.field { display: grid; gap: .4rem }
.field input[role=combobox]:not(.multi-select *) { width: 100% }
.field > small { color: var(--muted-foreground) }
.with-button { display: flex; flex-wrap: wrap; align-items: start; gap: .5rem }
.with-button > button { margin-top: calc(1lh + .4rem) }
.with-button > :first-child { flex: 1 1 12rem }
