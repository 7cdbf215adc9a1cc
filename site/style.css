@import "stet/look";

/* The build works out the page's colors from this one. `stet doc PAGE-PARTS.look` has the other settings, and the classes. */
@palette { color: #b8431a; gray: warm }

.sign-in { width: 100%; max-width: 24rem; margin-inline: auto }
.signed-out { visibility: hidden }
.sign-in-again { width: 26rem; border: 0; background: none; box-shadow: none }
.sign-in-again[open] { display: grid; gap: 1rem }
.sign-in-again > .row { order: -1 }
.sign-in-again::backdrop { background: var(--background) }
fieldset[name=code] { display: contents }

.crews { display: grid; gap: 1rem; grid-template-columns: repeat(auto-fill, minmax(min(18rem, 100%), 1fr)); align-items: start }

.plan-basics { display: grid; gap: 1rem; grid-template-columns: repeat(auto-fit, minmax(min(12rem, 100%), 1fr)) }
.plan-chambers { display: grid; gap: .75rem; margin: 0; padding: 0; list-style: none }
.plan-chambers li { display: flex; gap: .75rem; align-items: start }
.plan-chambers li > :not(fieldset) { margin-top: 1.6rem }
.plan-chambers fieldset { flex: 1; display: grid; gap: .75rem; grid-template-columns: 3fr 1fr 1fr 2fr; min-width: 0; margin: 0; padding: 0; border: 0 }
.position { display: grid; place-items: center; flex: none; width: 2rem; height: 2rem; border-radius: 50%; background: var(--muted); font-weight: 600 }
@media (width < 40rem) {
  .plan-chambers li { padding-bottom: .75rem; border-bottom: 1px solid var(--border) }
  .plan-chambers fieldset { grid-template-columns: 1fr 1fr }
  .plan-chambers fieldset > :is(:first-child, :last-child) { grid-column: span 2 }
}

.headlines { display: grid; gap: 1rem; grid-template-columns: repeat(auto-fit, minmax(min(20rem, 100%), 1fr)) }
.headline { --tone: var(--muted-foreground); display: flex; gap: 1rem; align-items: center; padding: 1rem 1.25rem; border: 1px solid color-mix(in oklab, var(--tone) 30%, transparent); border-radius: var(--radius); background: color-mix(in oklab, var(--tone) 8%, var(--background)) }
.headline > svg { flex: none; width: 2rem; height: 2rem; color: var(--tone) }
.headline h2 { margin: 0; font-size: 1.35rem }
.headline p { margin: 0; color: var(--muted-foreground) }
.tone-urgent { --tone: light-dark(#b45309, #fbbf24) }
.tone-alarm { --tone: var(--destructive) }
.tone-alarm h2 { color: var(--tone) }

#turns .due { flex: none; text-align: end }
#turns .mine { padding-inline-start: .75rem; box-shadow: inset 3px 0 var(--primary) }
