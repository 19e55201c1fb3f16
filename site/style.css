@import "stet/look";

@palette { color: #d97706; gray: warm; buttons: ink }

:root { --font-size: 15px; --lamp: #fbbf24; --ember: #f97352; --dusk: #1e2438; --wall: #11141f }

/* Signing in */
.porch { max-width: 30rem; margin-inline: auto; padding-inline: 1rem }
.porch .banner { padding-inline: 1.5rem }
.sign-in { width: 100% }
.signed-out { visibility: hidden }
.sign-in-again { width: 26rem; border: 0; background: none; box-shadow: none }
.sign-in-again[open] { display: grid; gap: 1rem }
.sign-in-again > .row { order: -1 }
.sign-in-again::backdrop { background: var(--background) }
fieldset[name=code] { display: contents }

/* Parts of several screens */
.account { display: flex; align-items: center; gap: .6rem; color: inherit; text-decoration: none }
.with-aside { display: grid; gap: 2rem; align-items: start; margin-top: 1.75rem }
@media (width > 56rem) { .with-aside { grid-template-columns: 1fr 19rem } }
.with-aside .list small { white-space: normal }
.card-title { display: flex; align-items: center; gap: .25rem; margin: 0 }
.card-title :is(h2, h3) { flex: 1; min-width: 0; margin: 0; overflow-wrap: anywhere }
.chore-text { display: grid; flex: 1; min-width: 0; overflow-wrap: anywhere }
.chore-title { margin-inline-end: .5rem; font-weight: 500 }

/* The banner, and the drawing of the workshop in it */
.banner {
  display: flex; flex-wrap: wrap; justify-content: space-between; align-items: end; column-gap: 2rem;
  padding: 0 clamp(1.25rem, 4vw, 2.5rem); border-radius: 1rem; overflow: hidden;
  background: linear-gradient(var(--dusk), #3b3652 70%, #5c4356); color: #fff;
}
.banner > .stack { flex: 1 1 18rem; padding-block: clamp(1.25rem, 4vw, 2.25rem) }
.banner hgroup { gap: 0 }
.banner :is(h1, h2) { margin: 0; font-size: clamp(1.5rem, 4vw, 2.1rem); line-height: 1.15 }
.banner p { margin-top: .35rem; color: #d9d8e6; font-size: 1rem }
.banner :is(a:not(.button), .link) { margin-inline-start: .5rem; color: inherit; text-decoration: underline }
.lamp { min-height: 3rem; padding-inline: 1.5rem; border: 0; background: var(--lamp); color: #261a00; font-size: 1.05rem; font-weight: 600 }
.lamp:hover { background: #fcd34d }
.facade { flex: 0 1 28rem; width: 100%; min-width: 0; height: auto; max-height: 8.5rem }
.facade .wall { fill: var(--wall) }
.facade .bars { stroke: var(--wall); stroke-width: 2 }
.facade .pane { fill: #2b3048; transition: fill .6s }
.facade .light-in_use { fill: var(--lamp); filter: drop-shadow(0 0 5px #fbbf24a0) }
.facade .light-left_open { fill: #5a2f2c; stroke: var(--ember); stroke-width: 1.5 }

/* The board */
.areas { display: grid; gap: .75rem; grid-template-columns: repeat(auto-fill, minmax(min(16rem, 100%), 1fr)); padding: 0; list-style: none }
.area { display: grid; gap: .25rem; grid-template-rows: auto auto 1fr auto; margin: 0; padding: 1rem; overflow-wrap: anywhere }
.area footer { display: flex; justify-content: space-between; align-items: center; gap: .5rem; margin-top: .6rem }
.area h3 { margin: 0; font-size: 1.1rem }
.area.light-in_use { --bulb: var(--lamp); background: color-mix(in oklab, var(--lamp) 13%, var(--card)) }
.area.light-in_use button { background: color-mix(in oklab, var(--lamp) 30%, var(--card)) }
.area.light-left_open { --bulb: var(--ember) }
.area.light-closed { --bulb: var(--success-mark) }
.area.mine { border-color: var(--warning-mark); box-shadow: 0 0 0 1px var(--warning-mark) }
.bulb { display: flex; flex: none; align-items: center; gap: .4rem; font-size: .8rem; font-weight: 500 }
.bulb::before { content: ""; width: .6rem; height: .6rem; border-radius: 50%; background: var(--bulb) }

/* Asking whether someone is still here */
.still-here {
  position: sticky; top: 4.25rem; z-index: 5; display: flex; flex-wrap: wrap; justify-content: space-between; align-items: center; gap: .75rem;
  padding: 1rem; border-radius: 1rem; background: var(--lamp); color: #261a00; box-shadow: 0 4px 16px #0004;
}
.still-here p { flex: 1 1 16rem; min-width: 0; margin: 0; overflow-wrap: anywhere }
.still-here strong { display: block; font-size: 1.15rem }
.still-here button { min-height: 3rem }
.roll-call > button { min-height: 3rem }
.people-in small { white-space: normal }
.people-in .question { color: var(--foreground); font-weight: 500 }
.person-actions { display: grid; flex: none; gap: .25rem }
.person-actions:empty { display: none }
@media (pointer: coarse), (width < 40rem) { .person-actions button, .banner .link { min-height: 2.75rem } }

/* Chores to tick, which are sized for a thumb */
.sheet { width: 100%; max-width: 42rem; margin-inline: auto }
.sheet .banner { outline: none; scroll-margin-top: 6rem }
.own:empty { display: none }
.checklist { margin: 0; padding: 0; list-style: none }
.checklist > li { display: grid; grid-template-columns: 1fr auto; align-items: center; column-gap: .75rem; margin: 0; padding-block: .7rem }
.checklist > li + li { border-top: 1px solid var(--border) }
.checklist > li:last-child { padding-bottom: 0 }
.checklist:first-child > li:first-child { padding-top: 0 }
.checklist > li > label { display: flex; align-items: start; gap: .75rem; font-size: 1rem }
.checklist [type=checkbox] { flex: none; width: 1.5rem; height: 1.5rem; margin: 0 }
.checklist .done .chore-title { color: var(--muted-foreground); text-decoration: line-through }
.checklist .chore-story { grid-column: 1 / -1; padding-inline-start: 2.25rem }
.note { width: fit-content; margin-top: .25rem; padding: .3rem .6rem; border-radius: var(--radius); background: var(--warning-soft); overflow-wrap: anywhere }
.check-out { display: flex; justify-content: space-between; align-items: center; gap: 1rem }
.check-out p { margin: 0 }
.check-out button { flex: none }

/* Overnight */
#report { scroll-margin-top: 6rem }
.reported .chore-story { padding: 0 }
.reported .later { margin-top: .35rem }
.undone .chore-title::before { content: ""; display: inline-block; width: .6rem; height: .6rem; margin-inline-end: .5rem; border-radius: 50%; background: var(--ember) }
.undone .done-since .chore-title::before { background: var(--success-mark) }
.since { display: flex; grid-column: 1 / -1; justify-content: space-between; align-items: center; gap: .75rem; overflow-wrap: anywhere }
.since button { flex: none }
@media (pointer: coarse), (width < 40rem) { .reported button { min-height: 2.75rem } }
.finished .card { margin-top: .75rem }
.habits progress { width: 100%; margin-top: .35rem }

/* Setup */
.plans { display: grid; gap: 1rem; grid-template-columns: repeat(auto-fill, minmax(min(26rem, 100%), 1fr)) }
.plans > * { --gap: .5rem; align-content: start }
.plans + .card { margin-top: 1rem }
.chore-plan { display: flex; flex: 1; align-items: center; gap: .25rem }
.add-chore { place-self: start }
.hours { display: flex; flex-flow: row wrap; align-items: end; gap: .75rem }
.hours > * { align-self: end; margin: 0 }
/* A refusal gets a line of its own, so that the row stays level. */
.hours > .zone { display: contents }
.hours > .zone > label ~ * { order: 1; flex-basis: 100%; margin: 0 }
