@import "stet/look";

/* Indigo, on neutral grays, since a tinted background would change how a shade looks. */
@palette { color: #34498c; gray: neutral }

.hint { display: block; margin-top: .3rem; color: var(--muted-foreground) }
.short-form { max-width: 28rem }

/* Signing in */
.welcome {
  display: grid; grid-template-columns: repeat(auto-fit, minmax(min(20rem, 100%), 1fr));
  gap: 3rem; place-content: center; align-items: center;
  max-width: 60rem; min-height: 100dvh; margin-inline: auto; padding: 1.5rem;
}
.welcome h1 { font-size: 2.5rem; line-height: 1.1 }
.welcome .brand { display: flex; align-items: center; gap: .5rem; color: var(--primary-text) }
.welcome-rolls { display: flex; gap: .3rem; height: 7rem; margin-block: .5rem 1.5rem }
.welcome-rolls span { flex: 1; border-radius: .5rem }
.welcome-rolls .is-odd { translate: 0 1.25rem }

.sign-in { width: 100%; max-width: 24rem; margin-inline: auto }
.signed-out { visibility: hidden }
.sign-in-again { width: 26rem; border: 0; background: none; box-shadow: none }
.sign-in-again[open] { display: grid; gap: 1rem }
.sign-in-again > .row { order: -1 }
.sign-in-again::backdrop { background: var(--background) }
fieldset[name=code] { display: contents }

/* The list of orders */
.queues { display: grid; grid-auto-flow: column; grid-auto-columns: minmax(9.5rem, 1fr); gap: .6rem; overflow-x: auto }
.queue {
  display: grid; justify-content: start; align-content: start; gap: 0; padding: .6rem 1rem; text-align: start; outline-offset: -2px;
  border: 1px solid var(--border); border-radius: var(--radius);
}
.queue:hover { background: var(--muted) }
.queue[aria-pressed=true] { border-color: var(--primary-text); background: var(--selected) }
.queue strong { font-size: 1.6rem; line-height: 1.2 }
.queue span { color: var(--muted-foreground) }
.queue.is-urgent strong { color: var(--destructive) }
.to-answer { border-color: transparent; background: var(--selected) }
.with-swatch .found-text { white-space: normal; overflow-wrap: anywhere }
/* "No results" isn't known until the server has looked in the texts. */
table[aria-busy=true] + .table-message { visibility: hidden }

/* An order */
.swatch {
  display: inline-block; flex: none; width: 2rem; height: 2rem; border-radius: .4rem;
  box-shadow: inset 0 0 0 1px #8885; print-color-adjust: exact;
}
.with-swatch { display: flex; align-items: center; gap: .75rem }
.with-swatch small { display: block; color: var(--muted-foreground); font-weight: normal }
.order-heading { flex: 1 1 18rem; gap: 1rem }
.order-heading .swatch { width: 3.5rem; height: 3.5rem; border-radius: .7rem }
.order-columns { display: grid; grid-template-columns: minmax(0, 1fr); gap: 2.5rem; align-items: start }
@media (min-width: 60rem) { .order-columns { grid-template-columns: minmax(0, 1fr) 21rem } }
aside > :is(h2, .row):not(:first-child) { margin-top: 1rem }
.row-link { font-weight: 600 }

.terms { display: grid; gap: .4rem }
.terms div { display: flex; align-items: baseline; justify-content: space-between; gap: 1rem }
.terms dt { color: var(--muted-foreground); font-weight: normal }
.terms dd { margin: 0; font-weight: 500 }

.history { margin: 0; padding: 0 0 0 .3rem; list-style: none; overflow-wrap: anywhere }
.history li { position: relative; margin: 0; padding: 0 0 1rem 1.1rem; border-left: 1px solid var(--border) }
.history li > * { margin: 0 }
.history li:last-child { border-color: transparent }
.history li::before {
  content: ""; position: absolute; left: -.3rem; top: .4rem; width: .55rem; height: .55rem;
  border-radius: 50%; background: var(--input);
}
.history li:first-child::before { background: var(--primary) }

.order-form { max-width: 44rem }
.order-form .columns { --gap: 1rem; --column-width: 16rem }
.order-form .delete { margin-inline-end: auto }
.shade-fields { display: grid; grid-template-columns: 1fr auto; gap: .5rem }
.packing-list { min-height: 9rem; max-height: 24rem; font-family: ui-monospace, monospace }

blockquote {
  margin: 0; padding-inline-start: .75rem; border-inline-start: 3px solid var(--border);
  color: inherit; white-space: pre-line; overflow-wrap: anywhere;
}
.history blockquote { margin-block: .25rem }
.roll-changes { margin-block: .25rem; font-size: .9em }
.history details { margin: 0; padding: 0; border: 0 }
.history summary { min-height: 0; padding: 0; color: var(--muted-foreground); font-weight: normal }

/* Measurements */
.shade { display: inline-flex; align-items: center; gap: .5rem; vertical-align: middle }
.shade .swatch { width: 1.25rem; height: 1.25rem; border-radius: .25rem }
.shade-entry { width: 5rem; margin-inline-end: 3px; text-align: end }
.verdict .badge { margin-inline-end: .25rem }
.measure-columns { display: grid; grid-template-columns: minmax(0, 1fr); gap: 3rem; align-items: start }
@media (min-width: 60rem) {
  .measure-columns { grid-template-columns: 24rem minmax(0, 1fr) }
  .measure-columns aside { position: sticky; top: 5rem }
}

/* Offers */
.offer-terms { font-size: 1.05rem; text-wrap: pretty }
.changed-terms { padding-inline-start: .75rem; border-inline-start: 3px solid var(--warning); overflow-wrap: anywhere }
.changed-terms ol { margin: 0 }
.changed-terms li { margin-top: .5rem }
.changed-terms p { margin: 0 }
.return-slip { display: flex; flex-flow: row wrap; gap: .5rem 1.5rem }
.source { display: block; color: var(--muted-foreground) }

/* Redyeing */
.figures { grid-template-columns: repeat(auto-fit, minmax(max(8rem, 28%), 1fr)) }
.figures dd:first-of-type { font-size: 1.3rem }
.ship-form { max-width: none }
.delivery-note { max-width: 36rem }

/* Notes */
.notes { --gap: .75rem; margin-top: 1rem; padding: 1rem; border-radius: var(--radius); background: var(--muted) }
.notes h2 { display: flex; align-items: center; gap: .4rem }
.notes form { gap: .5rem }
.notes article p { margin: 0; white-space: pre-line; overflow-wrap: anywhere }
@media print { .shell > header, .notes, .no-print, .next-step :is(form, button) { display: none } }
