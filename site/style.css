@import "stet/look";

/* The build works out the page's colors from this one, which is the red of a stage curtain. */
@palette { color: #9d1b4b; gray: warm }

:root { --font-size: 15px; --font-heading: "Iowan Old Style", "Palatino Linotype", Palatino, Georgia, "Liberation Serif", serif }

.brand { font-family: var(--font-heading); font-size: 1.2rem }
.tutu { width: 2rem; height: 2rem; fill: currentColor; color: var(--primary-text) }
.form-page { max-width: 52rem }
.form-page form { max-width: none }
h2 { font-family: var(--font-heading); font-size: 1.3rem }

/* Signing in */
.sign-in { width: 100%; max-width: 24rem; margin-inline: auto }
.signed-out { visibility: hidden }
.sign-in-again { width: 26rem; border: 0; background: none; box-shadow: none }
.sign-in-again[open] { display: grid; gap: 1rem }
.sign-in-again > .row { order: -1 }
.sign-in-again::backdrop { background: var(--background) }
fieldset[name=code] { display: contents }
