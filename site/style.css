@import "stet/look";

@palette { color: #34d399; gray: cool }

:root {
  --font-figures: ui-monospace, "SF Mono", "Cascadia Mono", "DejaVu Sans Mono", monospace;
}

/* The frame */
.brand svg { filter: drop-shadow(0 0 6px var(--primary)) }
.me { display: flex; align-items: center; gap: .6rem; color: inherit; text-decoration: none; line-height: 1.2 }
.me small, .two-lines small { display: block; color: var(--muted-foreground); font-weight: 400 }

main > section { border-top: 0; padding-top: 0 }
.alert { max-width: none }
small.warning { color: var(--warning) }
small.danger { color: var(--destructive) }

/* Forms */
.short-form { max-width: 26rem }
.form-dialog { width: 34rem; text-align: start; white-space: normal }  /* It may be in a table's cell. */
.form-dialog [role=combobox] { width: 100% }
.form-dialog > h2 { margin-bottom: 1rem }
.field-row { display: grid; grid-template-columns: repeat(auto-fit, minmax(8.5rem, 1fr)); gap: 1rem }

/* Signing in */
.doorway { max-width: 30rem; margin-inline: auto; padding: 12vh 1rem 2rem }
.sign-in { width: 100%; max-width: 24rem; margin-inline: auto }
.sign-in hgroup { text-align: center }
.sign-in hgroup svg {
  width: 3rem; height: 3rem; margin-inline: auto;
  color: var(--primary-text); filter: drop-shadow(0 0 12px var(--primary));
}
.signed-out { visibility: hidden }
.sign-in-again { width: 26rem; border: 0; background: none; box-shadow: none }
.sign-in-again[open] { display: grid; gap: 1rem }
.sign-in-again > .row { order: -1 }
.sign-in-again::backdrop { background: var(--background) }

.neglected small { white-space: normal }

/* Tables */
.cell-buttons { justify-content: end; flex-wrap: nowrap; --gap: .25rem }
td .test-buttons { justify-content: end; white-space: normal; --gap: .25rem }

/* A gauge beside what it's about */
.panels { display: grid; grid-template-columns: minmax(0, 23rem) minmax(0, 1fr); gap: 1.5rem; align-items: start }
@media (max-width: 50rem) { .panels { grid-template-columns: minmax(0, 1fr) } }
.instrument {
  background:
    linear-gradient(#ffffff06 1px, transparent 1px) 0 0 / 100% 1rem,
    linear-gradient(90deg, #ffffff06 1px, transparent 1px) 0 0 / 1rem 100%,
    #070b0f;
}
.summary { font-size: .875rem }
.prose { white-space: pre-line; overflow-wrap: anywhere }
.figure { font-family: var(--font-figures) }
.panels > .stack:not(.card) { --gap: 1.5rem }
.panels section > h2, .panels form > h2 { font-size: 1rem }
.panels section > h2 { margin-bottom: .5rem }
.panels input[inputmode=numeric] { max-width: 10rem }
.panels form > footer { align-items: center; justify-content: space-between }

.testing { --gap: .5rem }
.testing > h2:first-child, .testing > p { margin: 0 }
.strike-out { margin-top: .5rem }
.struck-out > div, .struck-out > .figure { color: var(--muted-foreground); text-decoration: line-through }

/* A request's history */
.history { list-style: none; margin: 0; padding: 0 }
.history li { position: relative; margin: 0 0 0 .25rem; padding: 0 0 .9rem 1.25rem; border-left: 1px solid var(--border) }
.history li:last-child { border-color: transparent; padding-bottom: 0 }
.history li::before {
  content: ""; position: absolute; left: -.28rem; top: .4rem; width: .5rem; height: .5rem;
  border-radius: 50%; background: var(--muted-foreground);
}
.history .automatic::before { background: var(--warning); box-shadow: 0 0 8px var(--warning) }
.history p { margin: 0 }
.history small { color: var(--muted-foreground) }

/* What's next for a request */
.actions { justify-content: center }
.actions:not(:has(*)) { display: none }
.no-recipient { order: 1; flex-basis: 100%; text-align: center }
.waiting-for.muted { max-width: none; text-align: center }

/* Cards in a grid */
.cards { display: grid; grid-template-columns: repeat(auto-fill, minmax(min(21rem, 100%), 1fr)); gap: 1rem; list-style: none; padding: 0 }
.cards > li { margin: 0; align-content: start }
.cards:not(:has(li)) { display: none }

/* A bench's trays */
.trays { display: grid; grid-template-columns: repeat(12, 1fr); gap: .35rem }
.trays span { height: 2rem; border: 1px solid #ffffff2e; border-radius: 3px }
.trays .committed { border-color: transparent; background: var(--primary); box-shadow: 0 0 8px color-mix(in srgb, var(--primary) 70%, transparent) }

/* A request's card, all of which is its link */
.request-card { position: relative; --dial-size: 8.75rem; --gauge-gap: .75rem; --gap: .75rem; padding: 1rem }
.request-card h3 { font-size: 1rem; margin: 0 }
.request-card h3 a { color: inherit; text-decoration: none }
.request-card h3 a::after { content: ""; position: absolute; inset: 0; z-index: 1 }
.request-card:hover { border-color: var(--primary) }
.stats dd { font-family: var(--font-figures) }
