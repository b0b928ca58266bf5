@import "stet/look";

/* The build works out the page's colors from this one. `stet doc PAGE-PARTS.look` has the other settings, and the classes. */
@palette { color: #27508f; gray: warm }

:root {
  --wood: light-dark(#e4d5bc, #3b3125);
  --cardboard: light-dark(#c8935a, #b07f48);
  --tape: light-dark(#efd9b4, #dcc193);
}

.sign-in { width: 100%; max-width: 24rem; margin-inline: auto }
.signed-out { visibility: hidden }
.sign-in-again { width: 26rem; border: 0; background: none; box-shadow: none }
.sign-in-again[open] { display: grid; gap: 1rem }
.sign-in-again > .row { order: -1 }
.sign-in-again::backdrop { background: var(--background) }
fieldset[name=code] { display: contents }

.field-row { display: grid; grid-template-columns: repeat(auto-fit, minmax(7rem, 1fr)); gap: 1rem }
.who { font-weight: 600 }

/* The wall of cubbies */
.wall { display: grid; gap: .75rem; padding: .75rem; border-radius: calc(var(--radius) + .375rem); background: var(--wood) }
.wall-row { display: grid; grid-template-columns: repeat(auto-fit, minmax(var(--cubby-width, 8.5rem), 1fr)); gap: .5rem }
.cubby {
  display: flex; flex-direction: column; align-items: stretch; gap: .25rem;
  height: auto; min-width: 0; padding: .5rem .625rem; border-radius: var(--radius);
  background: var(--card); box-shadow: inset 0 3px 5px rgb(60 40 10 / .12); text-align: start;
}
button.cubby:enabled:hover { box-shadow: 0 0 0 2px var(--primary) }
.cubby-top { display: flex; flex-wrap: wrap; align-items: baseline; justify-content: space-between; gap: 0 .5rem }
.cubby-label { font-size: 1.125rem }
.cubby-count { font-size: .75rem; opacity: .75; white-space: nowrap }
.cubby-text { display: grid; align-content: start; flex: 1; min-height: 2lh; font-size: .8125rem; line-height: 1.3; white-space: normal; overflow-wrap: anywhere }
.slots { display: flex; flex-wrap: wrap-reverse; gap: 3px }
.slots i { width: var(--slot-size, 1.25rem); aspect-ratio: 5 / 4; border: 1px dashed color-mix(in srgb, currentColor 30%, transparent); border-radius: 2px }
.slots .taken { border: 0; background: linear-gradient(var(--tape) 0 0) top / 24% 50% no-repeat, var(--cardboard) }
