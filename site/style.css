@import "stet/look";

@palette { color: #9d2a5b; gray: warm }

:root {
  --radius: 0.75rem;
  --font-size: 1rem;
  --font-heading: "Iowan Old Style", "Palatino Linotype", Palatino, Georgia, serif;
  --candle: #ffd9a0;
}

h1, h2, h3, .brand { font-family: var(--font-heading); overflow-wrap: anywhere }
h1 { font-size: clamp(1.75rem, 5vw, 2.5rem) }
h2 { font-size: 1.5rem }
h3, .brand { font-size: 1.25rem }
.form-width { max-width: 42rem }

/* A candlelit panel, for whatever matters most on a screen. It goes with the class `dark`. */
.night {
  padding: clamp(1.25rem, 4vw, 2rem);
  border-radius: calc(var(--radius) * 1.5);
  color: #fff5f0;
  background: radial-gradient(circle at 100% 0, #8d2a55, transparent 65%), #2e1027;
}
.night .muted { color: #ecd0d8 }
.eyebrow { font: 600 0.8rem var(--font-sans); letter-spacing: 0.12em; text-transform: uppercase }
.night .eyebrow { color: var(--candle) }

/* A main column with a narrower one beside it, which goes underneath on a phone. */
.with-aside { display: grid; grid-template-columns: minmax(0, 1fr); gap: 2rem; align-items: start }
.night + .with-aside { padding-top: 1rem }
@media (min-width: 56rem) {
  .with-aside { grid-template-columns: minmax(0, 1fr) var(--aside-width, 21rem) }
}

.interest-romance { --interest: light-dark(#b4234f, #ff9db8) }
.interest-friendship { --interest: light-dark(#0b6b66, #6fd6cc) }
.interest-both { --interest: light-dark(#6d35a8, #cfaaff) }
.interest-neither { --interest: var(--muted-foreground) }
.note { padding-inline-start: 0.75rem; border-inline-start: 3px solid var(--border); font-style: italic; white-space: pre-line; overflow-wrap: anywhere }

.fields { display: grid; gap: 1rem; grid-template-columns: repeat(auto-fit, minmax(10rem, 1fr)) }

.sign-in { width: 100%; max-width: 24rem; margin-inline: auto }
.signed-out { visibility: hidden }
.sign-in-again { width: 26rem; border: 0; background: none; box-shadow: none }
.sign-in-again[open] { display: grid; gap: 1rem }
.sign-in-again > .row { order: -1 }
.sign-in-again::backdrop { background: var(--background) }
fieldset[name=code] { display: contents }
