@import "stet/look";

/* The blue of a drinking water main. The build works out the page's other colors from it. */
@palette { color: #0b639c; gray: cool }

:root { --radius: 0.5rem }

.account-link { color: inherit; text-decoration: none }
.short-form { max-width: 28rem }
dialog.form-dialog { width: 34rem }
.field-pair { display: grid; grid-template-columns: repeat(auto-fit, minmax(12rem, 1fr)); gap: 1rem; align-items: start }
.choices { display: flex; gap: 1.5rem }
.two-lines { display: grid; justify-items: start }
.two-lines small { color: var(--muted-foreground) }
.cards { display: grid; grid-template-columns: repeat(auto-fill, minmax(18rem, 1fr)); gap: 1rem }
.cards .facts { grid-template-columns: 1fr 1fr }
a.card { color: inherit; text-decoration: none }
a.card:hover { border-color: var(--primary) }
.card-head { display: flex; justify-content: space-between; align-items: start; gap: 1rem }
.facts { display: grid; grid-template-columns: repeat(auto-fill, minmax(10rem, 1fr)); gap: 1rem 1.5rem }
.facts dt { color: var(--muted-foreground); font-size: 0.875rem; font-weight: normal }
.facts dd { margin: 0; font-weight: 500; overflow-wrap: anywhere }
.note { white-space: pre-wrap; overflow-wrap: anywhere }

/* The first screen */
.tallies > div { position: relative }
.tallies a { color: inherit; text-decoration: none }
.tallies a::after { content: ""; position: absolute; inset: 0 }
.tallies > div:hover dt { text-decoration: underline }
.tallies .urgent :is(dt, dd) { color: var(--destructive) }
.gauge-notices { --gap: 0.5rem 1.5rem; padding: 0; list-style: none }
.gauge-notices li { display: flex; align-items: center; gap: 0.5rem; margin: 0 }
.first-steps { display: grid; gap: 0.75rem; max-width: 36rem; padding-inline-start: 2.5rem }
[role=option] .card-head { flex: 1; align-items: center }

/* Recording a test, and its report */
.reading-field input { height: 3.5rem; font-size: 1.75rem; font-variant-numeric: tabular-nums }
.outcome strong { font-size: 1.25rem }

@media print {
  main > header :is(button, .button) { display: none }
}

/* Signing in */
.lobby { margin-block-start: 8vh }
.lobby > hgroup { display: grid; justify-items: center; gap: 0.25rem; text-align: center }
.lobby > hgroup svg { width: 3rem; height: 3rem; color: var(--primary-text) }
.lobby > hgroup strong { font-size: 1.5rem }
.sign-in { width: 100%; max-width: 24rem; margin-inline: auto }
.signed-out { visibility: hidden }
.sign-in-again { width: 26rem; border: 0; background: none; box-shadow: none }
.sign-in-again[open] { display: grid; gap: 1rem }
.sign-in-again > .row { order: -1 }
.sign-in-again::backdrop { background: var(--background) }
fieldset[name=code] { display: contents }
