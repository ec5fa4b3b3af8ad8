@import "stet/look";

/* The build works out the page's colors from this one, which is the red of a stage curtain. */
@palette { color: #9d1b4b; gray: warm }

:root { --font-size: 15px; --font-heading: "Iowan Old Style", "Palatino Linotype", Palatino, Georgia, "Liberation Serif", serif }

.brand { font-family: var(--font-heading); font-size: 1.2rem }
.tutu { width: 2rem; height: 2rem; fill: currentColor; color: var(--primary-text) }
.form-page { max-width: 52rem }
.form-page form { max-width: none }
h2 { font-family: var(--font-heading); font-size: 1.3rem }

.alert { max-width: none }
.stats > div { padding-top: 0; border-top: 0 }
.stats dd { font-size: clamp(1.25rem, 2.4vw, 2rem) }
.own-total dd { color: var(--primary-text) }
.balance small { color: var(--muted-foreground); font-family: var(--font-sans); font-size: .875rem; font-weight: 400; letter-spacing: normal; white-space: nowrap }

/* A grid of cards, in each of which the title's link covers the whole card. */
.cards { display: grid; grid-template-columns: repeat(auto-fill, minmax(min(100%, 21rem), 1fr)); gap: 1.25rem; padding: 0; list-style: none }
.cards > li { position: relative; margin: 0; align-content: start; overflow-wrap: anywhere; --gap: .75rem }
.cards > li:hover { border-color: var(--primary) }
.cards a { color: inherit; text-decoration: none }
.cards a::after { content: ""; position: absolute; inset: 0 }

/* A company's color, by its place among the partners. */
.company::before { content: ""; display: inline-block; width: .65em; height: .65em; margin-inline-end: .5em; border-radius: 50%; background: var(--company, var(--muted-foreground)) }
.company .badge { padding-block: 0; font-size: .75rem }
.company-0 { --company: #b8336a }
.company-1 { --company: #1f7a8c }
.company-2 { --company: #b0701a }
.company-3 { --company: #7353ba }
.company-4 { --company: #3d8050 }
.company-5 { --company: #c4522f }
.company-6 { --company: #3a64c0 }
.company-7 { --company: #707a1e }
.company-8 { --company: #a345a8 }
.company-9 { --company: #1d8273 }
.company-10 { --company: #86604a }
.company-11 { --company: #5f6b7c }

/* Signing in */
.sign-in { width: 100%; max-width: 24rem; margin-inline: auto }
.signed-out { visibility: hidden }
.sign-in-again { width: 26rem; border: 0; background: none; box-shadow: none }
.sign-in-again[open] { display: grid; gap: 1rem }
.sign-in-again > .row { order: -1 }
.sign-in-again::backdrop { background: var(--background) }
fieldset[name=code] { display: contents }
