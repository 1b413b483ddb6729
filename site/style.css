@import "stet/look";

@palette { color: #0b7470 }

/* Each view's own rules are in the .css file beside it. These are the ones that views share. */
:root {
  --panel-radius: 12px;
  --paper: light-dark(#f3f2ec, #0d1413);
  --wash: color-mix(in srgb, var(--primary) 11%, var(--card));
  --balanced: light-dark(#0b7470, #4fd1c5);
  --changed: light-dark(#8a4b00, #ffd27a);
  --changed-wash: light-dark(#ffedbf, #47350f);
  --faulty: light-dark(#c22f2f, #ff8f87);
}

html, body { background: var(--paper); font-variant-numeric: tabular-nums }

.app { max-width: 96rem; margin: 0 auto; padding: 0 1.25rem 1.5rem }
.app > .alert { margin: 0 0 1rem }

.masthead { display: flex; flex-wrap: wrap; gap: 0.5rem 2rem; align-items: center; padding: 0.85rem 0 }
.masthead h1 { display: flex; gap: 0.35rem; align-items: center; margin: 0; font-size: 1.15rem; white-space: nowrap }
.masthead h1 span { color: var(--muted-foreground); font-weight: 400 }
.masthead h1 svg { box-sizing: content-box; margin-right: 0.3rem; padding: 0.45rem; border-radius: 50%; background: #ffc933; color: #1c2524 }

.tools { --gap: 0.2rem }
.paste-button { background: #ffc933; color: #1c2524 }
.paste-button:hover { background: #ffd666 }

[role="tabpanel"] { display: grid; grid-template-columns: minmax(0, 1fr); gap: 1rem; padding: 0 }

.panel {
  display: grid;
  grid-template-columns: minmax(0, 1fr);
  gap: 0.9rem;
  padding: 1.1rem clamp(0.75rem, 2vw, 1.4rem);
  border: 1px solid var(--border);
  border-radius: var(--panel-radius);
  background: var(--card);
}

.panel-heading { display: flex; flex-wrap: wrap; gap: 0.6rem 0.8rem; align-items: center }
.panel-heading hgroup { gap: 0; margin-right: auto }
.panel-heading h2 { margin: 0; font-size: 1.3rem }
.panel-heading p { margin: 0; font-size: 0.85rem }
.panel-heading .route-sign { font-size: 1.3rem }

.blank { gap: 0.5rem; place-items: center; align-content: center; min-height: 26rem; text-align: center }
.blank > svg { width: 3rem; height: 3rem; color: var(--balanced); stroke-width: 1.5 }
.blank h2 { margin: 0; font-size: 1.4rem }
.blank p { max-width: 28rem; margin: 0 0 0.6rem; color: var(--muted-foreground) }

/* On the right, toasts would cover the counts of the trip that has just come up. */
.toasts { --toasts-inset: auto auto 1rem 1rem }

/* A question may quote a long name that was pasted. */
dialog h2, dialog p { overflow-wrap: anywhere }

.review { display: grid; grid-template-columns: 20.5rem minmax(0, 1fr); gap: 1rem; align-items: start }

.route-sign {
  position: relative;
  display: inline-block;
  min-width: 2.3em;
  max-width: 6em;
  padding: 0.3em 0.4em;
  overflow: hidden;
  border-radius: 0.45em;
  color: white;
  font-weight: 700;
  text-align: center;
  text-overflow: ellipsis;
  white-space: nowrap;
  vertical-align: middle;
}

/* Only the queue's rows, which have a fixed height, cut a long name short. */
.panel .route-sign { width: max-content; max-width: 12em; overflow-wrap: anywhere; white-space: normal }

/* The data table draws these rows, so a view's own style sheet can't reach them. */
.plan-table td { overflow-wrap: anywhere }
.plan-table th, .plan-table th * { white-space: normal }
@media screen { .quotas { max-height: 70dvh } }
.quotas tr:has(.route-sign) { --row-background: var(--wash); font-weight: 600 }

.route-0 { background: #7a3fb0 }
.route-1 { background: #1d5fbf }
.route-2 { background: #a8480f }
.route-3 { background: #b02a6b }
.route-4 { background: #3f7020 }
.route-5 { background: #44546a }

@media (width < 60rem) {
  .app { padding-inline: 0.6rem }
  .review { grid-template-columns: minmax(0, 1fr) }
}

@media (width < 40rem) {
  .masthead { column-gap: 0.5rem }
  .masthead h1 { width: 100% }
  .paste-button span { position: absolute; width: 1px; overflow: hidden; clip-path: inset(50%) }
}

/* Here the data table's rows are cards. Their figures share one line, so that several fit on a phone. */
@media (width <= 48rem) {
  .plan-table tr:has(.figure) { display: grid; grid-template-columns: repeat(5, minmax(0, 1fr)); gap: 0.2rem 0.4rem; padding: 0.5rem 0.4rem }
  .plan-table tr:has(.figure)::before, .plan-table tr:has(.figure)::after { display: none }
  .plan-table td.wrap { grid-area: 1 / 1 / 2 / 4 }
  .plan-table td.card-top { grid-area: 1 / 4 / 2 / 6; justify-self: end }
  .plan-table .badge { height: auto; line-height: 1.3; white-space: normal }
  .plan-table td.figure { display: grid; grid-area: auto; grid-template-columns: minmax(0, 1fr); gap: 0; align-self: end; margin: 0; padding: 0 }
  .plan-table td.figure::before { width: auto; margin: 0; padding: 0; font-size: 0.7rem; line-height: 1.1; white-space: normal }
  .quotas tr:has(.route-sign) td.figure { display: none }
}
