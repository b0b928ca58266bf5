@import "stet/look";

/* The build works out the page's colors from this one. `stet doc PAGE-PARTS.look` has the other settings, and the classes. */
@palette { color: #27508f; gray: warm }

:root {
  --wood: light-dark(#e4d5bc, #3b3125);
  --cardboard: light-dark(#c8935a, #b07f48);
  --tape: light-dark(#efd9b4, #dcc193);
}

/* Signing in */
.visitor { max-width: 36rem; margin-inline: auto; padding: min(10vh, 5rem) 1rem }
.sign-in button { width: 100% }
.sign-in { width: 100%; max-width: 24rem; margin-inline: auto }
.welcome { display: grid; justify-items: center; gap: .5rem; padding: 1.75rem 1rem; border-radius: var(--radius); background: var(--wood); text-align: center }
.welcome > * { margin: 0 }
.welcome svg { width: 3rem; height: 3rem; stroke-width: 1.5 }
.signed-out { visibility: hidden }
.sign-in-again { width: 26rem; border: 0; background: none; box-shadow: none }
.sign-in-again[open] { display: grid; gap: 1rem }
.sign-in-again > .row { order: -1 }
.sign-in-again::backdrop { background: var(--background) }
fieldset[name=code] { display: contents }

/* Forms and tables */
.field-row { display: grid; grid-template-columns: repeat(auto-fit, minmax(7rem, 1fr)); gap: 1rem }
.short-form { max-width: 26rem }
textarea.tall { min-height: 10rem; max-height: 45vh }
dialog.roomy { width: 52rem }
.stats { margin-block: 1.5rem }
.who { font-weight: 600 }
td .badge.standing { margin-inline: 0 }

/* The wall of cubbies */
.wall { display: grid; gap: .75rem; padding: .75rem; border-radius: calc(var(--radius) + .375rem); background: var(--wood) }
.wall-row { display: grid; grid-template-columns: repeat(auto-fit, minmax(var(--cubby-width, 8.5rem), 1fr)); gap: .5rem }
.cubby {
  display: flex; flex-direction: column; align-items: stretch; gap: .25rem;
  height: auto; min-width: 0; padding: .5rem .625rem; border-radius: var(--radius);
  background: var(--card); box-shadow: inset 0 3px 5px rgb(60 40 10 / .12); text-align: start;
}
button.cubby:enabled:hover { box-shadow: 0 0 0 2px var(--primary) }
.cubby-top { display: flex; flex-wrap: wrap; align-items: baseline; justify-content: space-between; gap: 0 .5rem }
.cubby-label { font-size: 1.125rem }
.cubby-count { font-size: .75rem; opacity: .75; white-space: nowrap }
.cubby-text { display: grid; align-content: start; flex: 1; min-height: 2lh; font-size: .8125rem; line-height: 1.3; white-space: normal; overflow-wrap: anywhere }
.cubby-text b { font-size: .75rem }
.slots { display: flex; flex-wrap: wrap-reverse; gap: 3px }
.slots i { width: var(--slot-size, 1.25rem); aspect-ratio: 5 / 4; border: 1px dashed color-mix(in srgb, currentColor 30%, transparent); border-radius: 2px }
.slots .taken { border: 0; background: linear-gradient(var(--tape) 0 0) top / 24% 50% no-repeat, var(--cardboard) }
.wall.compact { --cubby-width: 6.25rem; --slot-size: 1rem }
.cubby:disabled { opacity: 1 }
.cubby.ruled-out { color: var(--muted-foreground); background: repeating-linear-gradient(135deg, var(--muted) 0 6px, var(--card) 6px 12px) }
.cubby[aria-pressed=true], .cubby.visit { background: var(--primary); color: var(--primary-foreground) }
.cubby[aria-pressed=true] b { color: inherit }
.cubby.floor { flex-flow: row wrap; gap: 0 .75rem; padding-block: .75rem }

/* A cubby's label, as it's stuck on the shelf */
.place { display: inline-block; flex: none; min-width: 2.5rem; padding: .125rem .5rem; border-radius: .375rem; background: var(--wood); font-weight: 700; text-align: center }
.place.large { min-width: 4rem; padding: .625rem .75rem; font-size: 1.75rem; line-height: 1.2 }
.place.no-cubby { font-weight: 500 }
.place.large.no-cubby { width: 5.25rem; font-size: .875rem; font-weight: 700 }

/* A job on the left, and the wall on the right */
.workbench { display: grid; gap: 1.5rem; align-items: start; grid-template-columns: minmax(0, 1fr) }
@media (min-width: 60rem) { .workbench { grid-template-columns: var(--job-width, 24rem) minmax(0, 1fr) } }
.workbench form > .primary { width: 100%; min-height: 2.75rem; font-size: 1rem }
.destination { display: flex; align-items: center; gap: 1rem }
.destination .place { background: var(--primary); color: var(--primary-foreground) }
.just-logged { display: flex; align-items: center; gap: .75rem; font-size: 1rem }

/* A resident's parcels */
.reading-column { display: grid; gap: 1.75rem; width: 100%; max-width: 40rem; margin-inline: auto }
.parcel-card { display: grid; grid-template-columns: auto minmax(0, 1fr); align-items: center; gap: .875rem }
.parcel-card > *, .workbench .alert { margin: 0 }
.parcel-card > .row { grid-column: 1 / -1; padding-top: .875rem; border-top: 1px dashed var(--border) }
.parcel-card .row.end { justify-content: end }
.parcel-card .status { white-space: normal }
.parcel-text { display: grid; overflow-wrap: anywhere }
.parcel-text b { font-size: 1rem }
.shape { display: grid; place-items: center; width: 3.25rem; height: 3.25rem; border-radius: var(--radius); background: var(--wood) }
.shape svg { width: 1.625rem; height: 1.625rem }

/* Pickups */
.counter { display: grid; grid-template-columns: max-content minmax(0, 32rem); align-items: center; gap: 1.25rem; padding: 1rem 1.5rem 1.25rem; border-radius: calc(var(--radius) + .375rem); background: var(--wood) }
.counter > svg { width: 2.75rem; height: 2.75rem; stroke-width: 1.5 }
.counter label { font-size: 1rem; font-weight: 600 }
.counter input { min-height: 2.5rem; font-size: 1rem; font-weight: 400 }
.pickup { --job-width: 25.5rem }
.stop { display: grid; grid-template-columns: auto minmax(0, 1fr); align-items: start; gap: .75rem }
.stop + .stop { padding-top: 1rem; border-top: 1px dashed var(--border) }
.tick { display: flex; align-items: center; gap: .75rem; width: 100%; margin-bottom: 2px; padding: .375rem .625rem; border-radius: var(--radius); cursor: pointer }
.tick input { flex: none; width: 1.375rem; height: 1.375rem }
.tick:hover, .tick:has(:checked) { background: var(--muted) }
.dropped { display: grid; justify-items: start; gap: .5rem }

/* A message that names a parcel may have a long tracking number. */
dialog h2, [role=alert] { overflow-wrap: anywhere }
