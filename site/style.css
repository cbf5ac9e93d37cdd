@import "stet/look";

/* The blue of a drinking water main. The build works out the page's other colors from it. */
@palette { color: #0b639c; gray: cool }

:root { --radius: 0.5rem }

h1, h2, hgroup, label, .alert, .stats dt, .form-error, .gauge-notices a { overflow-wrap: anywhere }
.account-link { color: inherit; text-decoration: none }
main > :is(.alert, .lead) { max-width: none }
main > :is(.alert, .lead, .facts, .tallies) + :is(dl, p, ul) { margin-block-start: 1.5rem }
.short-form { max-width: 28rem }
dialog.form-dialog { width: 34rem }
.field-pair { display: grid; grid-template-columns: repeat(auto-fit, minmax(12rem, 1fr)); gap: 1rem; align-items: start }
.part-row { flex: 1; display: grid; grid-template-columns: minmax(0, 1fr) 4.75rem auto; gap: 0.5rem; align-items: start }
.part-row input { width: 100% }
.choices { display: flex; gap: 1.5rem }
.two-lines { display: grid; grid-template-columns: minmax(0, 1fr); justify-items: start; min-width: 0; white-space: normal; overflow-wrap: break-word }
.two-lines > * { max-width: 100% }
.two-lines small { color: var(--muted-foreground) }
.cards { display: grid; grid-template-columns: repeat(auto-fill, minmax(18rem, 1fr)); gap: 1rem }
.cards .facts { grid-template-columns: 1fr 1fr }
a.card { color: inherit; text-decoration: none }
a.card:hover { border-color: var(--primary) }
.card-head { display: flex; justify-content: space-between; align-items: start; gap: 1rem }
.facts { display: grid; grid-template-columns: repeat(auto-fill, minmax(9rem, 1fr)); gap: 1rem 1.5rem }
.facts dt { color: var(--muted-foreground); font-size: 0.875rem; font-weight: normal; overflow-wrap: anywhere }
.facts dd { margin: 0; font-weight: 500; overflow-wrap: anywhere }
.note { white-space: pre-wrap; overflow-wrap: anywhere }

/* Tables. A column makes room for its longest word, up to a limit, and only a longer one breaks.
   A table's limits have to add up to less than the narrowest pane or paper that shows columns. */
.data-table td { max-width: 11em; white-space: normal; overflow-wrap: break-word }
.data-table td.numeric { max-width: 8em }
.data-table .two-lines { display: flex; flex-direction: column; align-items: start }
.data-table .closest { align-items: stretch }
.unbroken { display: inline-block; width: max-content; max-width: 100%; text-decoration: inherit }

/* Each row is a card. */
@container (width < 48rem) {
  .data-table :is(td, td.numeric) { min-width: auto; max-width: 100% }
}

@container (48rem <= width < 58rem) {
  .data-table table { font-size: 0.8125rem }
  .data-table :is(th, td) + :is(th, td) { padding-inline: 0.75rem 0 }
  .data-table .numeric + :not(.numeric) { padding-inline-start: 1.5rem }
  .data-table th span { white-space: normal; text-align: start }
}

@media print {
  .data-table :is(table, small, .badge) { font-size: 0.75rem }
  .data-table tr { break-inside: avoid }
  .data-table :is(th, td) { width: auto; padding-inline: 0.25rem }
  .data-table th svg { display: none }
}

/* The first screen */
.tallies { display: grid; grid-template-columns: repeat(6, 1fr); gap: 0.75rem }
.tallies > div { position: relative; padding: 0.75rem 1rem; border: 1px solid var(--border); border-radius: var(--radius); background: var(--card) }
.tallies > div:hover { border-color: var(--primary) }
.tallies dt { font-weight: normal; white-space: nowrap }
.tallies dd { margin: 0; font-size: 1.875rem; font-weight: 700; line-height: 1.2 }
.tallies a { color: var(--muted-foreground); text-decoration: none }
.tallies a::after { content: ""; position: absolute; inset: 0 }
.gauge-notices { --gap: 0.5rem 2rem; padding: 0; list-style: none }
.gauge-notices li { display: flex; align-items: center; gap: 0.5rem; margin: 0 }
.valve-picker input { width: 100% }
.valve-picker [role=listbox] { display: block }
.valve-picker [role=option] { padding-block: 0.5rem }
.first-steps { display: grid; gap: 0.75rem; max-width: 36rem; padding-inline-start: 2.5rem }
.valve-picker .card-head { flex: 1; min-width: 0; align-items: center }

@media (width < 70rem) {
  .tallies { grid-template-columns: repeat(3, 1fr); gap: 0.5rem }
  .tallies > div { padding: 0.5rem 0.75rem }
}

/* Recording a test, and its report */
.reading-field { display: grid; gap: 0.5rem }
.reading-field input { height: 3.5rem; font-size: 1.75rem; font-variant-numeric: tabular-nums }
.corrections :is(span, small) { display: block; white-space: normal; overflow-wrap: anywhere }
.outcome > svg { width: 1.75rem; height: 1.75rem; margin: 0 }
.outcome strong { font-size: 1.25rem }
.outcome p { max-width: none; margin-block: 0.25rem 0 }

@media print {
  .account-link, main > header :is(button, .button) { display: none }
  main { padding-block-end: 0 }
}

/* Signing in */
.lobby { margin-block-start: 8vh }
.lobby > hgroup { display: grid; justify-items: center; gap: 0.25rem; text-align: center }
.lobby > hgroup svg { width: 3rem; height: 3rem; color: var(--primary-text) }
.lobby > hgroup strong { font-size: 1.5rem }
.sign-in { width: 100%; max-width: 24rem; margin-inline: auto }
.signed-out { visibility: hidden }
.sign-in-again { width: 26rem; border: 0; background: none; box-shadow: none }
.sign-in-again[open] { display: grid; gap: 1rem }
.sign-in-again > .row { order: -1 }
.sign-in-again::backdrop { background: var(--background) }
