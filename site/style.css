@import "stet/look";

@palette { color: #d97706; gray: warm; buttons: ink }

:root { --font-size: 15px }

/* Signing in */
.sign-in { width: 100%; max-width: 24rem; margin-inline: auto }
.signed-out { visibility: hidden }
.sign-in-again { width: 26rem; border: 0; background: none; box-shadow: none }
.sign-in-again[open] { display: grid; gap: 1rem }
.sign-in-again > .row { order: -1 }
.sign-in-again::backdrop { background: var(--background) }
fieldset[name=code] { display: contents }

/* Parts of several screens */
.card-title { display: flex; align-items: center; gap: .25rem }
.card-title h2 { flex: 1; min-width: 0; margin: 0; overflow-wrap: anywhere }
.chore-text { display: grid; flex: 1; min-width: 0; overflow-wrap: anywhere }
.chore-title { margin-inline-end: .5rem; font-weight: 500 }

/* Setup */
.plans { display: grid; gap: 1rem; grid-template-columns: repeat(auto-fill, minmax(min(26rem, 100%), 1fr)) }
.plans > * { align-content: start }
.chore-plan { display: flex; flex: 1; align-items: center; gap: .25rem }
.add-chore { place-self: start }
