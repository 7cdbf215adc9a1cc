@import "stet/look";

/* The build works out the page's colors from this one. `stet doc PAGE-PARTS.look` has the other settings, and the classes. */
@palette { color: #b8431a; gray: warm }

:root { --font-heading: "Hiragino Mincho ProN", "Yu Mincho", "Iowan Old Style", Georgia, "Liberation Serif", serif }
h1 { font-size: 2.1rem }
h2 { font-family: var(--font-heading); font-size: 1.4rem; letter-spacing: 0 }

/* People choose the names of chambers, crews and themselves, and those can be long. */
main :is(h1, h2, p, small, dt, .name) { overflow-wrap: anywhere }
:is(#check-in, #fire) > button { width: 100%; height: auto; padding-block: .5rem; white-space: normal; overflow-wrap: anywhere }

.welcome hgroup > * { margin-inline: auto; text-align: center }
.refusal { max-width: 52rem; margin-inline: auto; padding: 1rem }
.sign-in { width: 100%; max-width: 24rem; margin-inline: auto }
.signed-out { visibility: hidden }
.sign-in-again { width: 26rem; border: 0; background: none; box-shadow: none }
.sign-in-again[open] { display: grid; gap: 1rem }
.sign-in-again > .row { order: -1 }
.sign-in-again::backdrop { background: var(--background) }
fieldset[name=code] { display: contents }

.crews { display: grid; gap: 1rem; grid-template-columns: repeat(auto-fill, minmax(min(18rem, 100%), 1fr)); align-items: start }

form.plan { max-width: 58rem }
.plan-basics { display: grid; gap: 1rem; grid-template-columns: repeat(auto-fit, minmax(min(12rem, 100%), 1fr)) }
.plan-chambers { display: grid; gap: .75rem; margin: 0; padding: 0; list-style: none }
.plan-chambers > li { display: flex; gap: .75rem; align-items: start; padding-bottom: .75rem; border-bottom: 1px solid var(--border) }
.plan-chambers > li > :not(fieldset) { margin-top: 1.6rem }
.plan-chambers fieldset { flex: 1; display: grid; gap: .75rem; grid-template-columns: 3fr 1fr 1fr; min-width: 0; margin: 0; padding: 0; border: 0 }
.position { display: grid; place-items: center; flex: none; width: 2rem; height: 2rem; border-radius: 50%; background: var(--muted); font-weight: 600 }
@media (width < 40rem) {
  .plan-chambers fieldset { grid-template-columns: 1fr 1fr }
  .plan-chambers fieldset > :first-child { grid-column: span 2 }
}
.plan-chambers fieldset > :last-child { grid-column: 1 / -1; min-width: 0 }
.rota { display: flex; flex-wrap: wrap; gap: .5rem .75rem; align-items: center }
.rota span { overflow-wrap: anywhere }
.rota :is(ul, li) { min-width: 0; max-width: 100% }
.rota > :first-child { font-weight: 500 }

.headlines { display: grid; gap: 1rem; grid-template-columns: repeat(auto-fit, minmax(min(20rem, 100%), 1fr)) }
.headline { --tone: light-dark(#3f4a8a, #a5b0f0); display: flex; gap: 1rem; align-items: center; padding: 1rem 1.25rem; border: 1px solid color-mix(in oklab, var(--tone) 30%, transparent); border-radius: var(--radius); background: color-mix(in oklab, var(--tone) 8%, var(--background)) }
.headline > svg { flex: none; width: 2rem; height: 2rem; color: var(--tone) }
.headline h2 { margin: 0; font-size: 1.45rem }
.headline p { margin: 0; color: var(--muted-foreground) }
.tone-good { --tone: light-dark(#3f7142, #8fca93) }
.tone-urgent { --tone: light-dark(#b45309, #fbbf24) }
.tone-alarm { --tone: var(--destructive) }
.tone-alarm h2 { color: var(--tone) }

#uncounted { display: grid; gap: .5rem; margin: 1rem 0; padding: 0; list-style: none }
#uncounted li { display: flex; flex-wrap: wrap; gap: .5rem 1rem; align-items: center; justify-content: space-between }
#uncounted p { margin: 0 }

#handover { display: flex; flex-wrap: wrap; gap: .5rem 1rem; align-items: center; margin: 1rem 0 }
#handover.card { padding: .75rem 1.25rem }
#handover p { flex: 1 1 16rem; max-width: none; margin: 0 }
#handover button { height: auto; min-height: 3rem; white-space: normal; overflow-wrap: anywhere }
@media (width < 40rem) { #handover button { width: 100% } }

#turns > button { margin-block: .5rem }
#turns small { white-space: normal }
#turns .due { flex: none; text-align: end }
#turns .mine { padding-inline-start: .75rem; box-shadow: inset 3px 0 var(--primary) }

.board { display: grid; grid-template-columns: minmax(0, 1fr); gap: 2rem; margin-top: 1.75rem; align-items: start }
@media (width >= 56rem) { .board { grid-template-columns: repeat(2, minmax(0, 1fr)) } }
#wood .stats { grid-template-columns: repeat(3, 1fr) }
.board > .stack:not(.card) { gap: 2rem }

.cone { flex: none; width: 2rem; height: 2rem; fill: var(--muted-foreground) }
.cone rect { fill: var(--muted-foreground); opacity: .45 }
.cone-unseen path { fill: none; stroke: var(--muted-foreground); stroke-dasharray: 2 2 }
.cone-leaning path { fill: #e09a1a }
.cone-bent path { fill: #e4531b }

/* These are pressed in the dark, with gloves on. */
#check-in { scroll-margin-top: 4.5rem }
#check-in > fieldset { display: grid; gap: inherit; min-width: 0; margin: 0; padding: 0; border: 0 }
#check-in select { width: auto; max-width: 100% }
#check-in > button { min-height: 3.25rem; font-size: 1.1rem }
.counter { display: grid; grid-template-columns: 1fr 2fr 1fr; gap: .4rem .5rem }
.counter > :is(label, .field-error) { grid-column: 1 / -1 }
.counter > .field-error { order: 1 }
.counter > :is(button, input) { width: 100%; height: 3.5rem }
.counter input { text-align: center; font-size: 1.6rem; font-weight: 600 }
.cone-choice { display: grid; grid-template-columns: repeat(4, 1fr); gap: .5rem; min-width: 0; margin: 0; padding: 0; border: 0 }
.cone-choice button { flex-direction: column; gap: .1rem; height: auto; padding: .45rem 0; font-size: .8rem }
.cone-choice [aria-pressed=true] { border-color: var(--primary); box-shadow: inset 0 0 0 1px var(--primary); background: color-mix(in oklab, var(--primary) 10%, var(--card)) }

#fire { padding-bottom: 1.25rem; border-bottom: 1px solid var(--border) }
#fire > button { min-height: 3rem }
.pair { display: grid; grid-template-columns: 1fr 1fr; gap: 1rem }
.gauge p { margin: 0 0 .3rem; color: var(--muted-foreground) }
.gauge strong { color: var(--foreground) }
.gauge div { height: .5rem; border-radius: .25rem; background: var(--border) }
.gauge div div { background: var(--primary) }
.gauge.over strong { color: var(--destructive) }
.cone-state { display: flex; gap: .6rem; align-items: center }
.cone-state .cone { width: 2.5rem; height: 2.5rem }
.cone-state small { display: block; color: var(--muted-foreground) }

.late-check-in { max-width: 32rem; margin-top: 2rem }
.report { margin: 0 }
.report:has(del) { color: var(--muted-foreground) }
.report-cell { grid-column: 1 / -1; flex-basis: 100% }
