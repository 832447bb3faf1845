@import "stet/look";

/* The build works out the page's colors from this one, which is the red of a jujube. */
@palette { color: #a8485a; gray: warm }

:root {
  --radius: 0.75rem;
  --font-sans: system-ui, "PingFang TC", "Noto Sans TC", "Microsoft JhengHei", "Liberation Sans", sans-serif;
  --font-heading: Georgia, "Noto Serif TC", "Songti TC", "Liberation Serif", serif;
  --paper: #fcf8f4;
  --meal: #a55a12;
  --linen: #2b6f94;
  --supply: #3f7550;
  --quiet: #574f9c;
  --quiet-fill: #e6e2f6;
  --flag: #80500a;
  --flag-fill: #fff6e3;
  --flag-edge: #ecc98b;
}

@media screen and (prefers-color-scheme: dark) {
  :root {
    --paper: var(--background);
    --meal: #f0b26b;
    --linen: #8cc6e6;
    --supply: #94d0a4;
    --quiet: #b9b2f0;
    --quiet-fill: #322d4f;
    --flag: #f2c877;
    --flag-fill: #2b2211;
    --flag-edge: #6b5120;
  }
}

/* Signing in */
.doorstep { display: grid; grid-template-columns: minmax(0, 24rem); place-content: center; align-items: center; gap: 1.5rem 4rem; box-sizing: border-box; min-height: 100dvh; padding: 1.5rem; background: radial-gradient(60rem 40rem at 15% 0, var(--quiet-fill), transparent) }
.doorstep > .button { position: absolute; inset: 1rem 1rem auto auto }
.doorstep h1, .sign-in-again h1 { margin: 0; font-size: 1.5rem }
.welcome > svg { width: 3.5rem; height: 3.5rem; color: var(--quiet); stroke-width: 1.25 }
.welcome p { margin: 0.75rem 0; color: var(--muted-foreground); font-size: 1.0625rem }
.welcome .welcome-title { color: var(--foreground); font: 700 clamp(2rem, 5vw, 3rem) / 1.1 var(--font-heading) }
@media (min-width: 56rem) { .doorstep { grid-template-columns: 24rem 24rem } }
.signed-out { visibility: hidden }
.sign-in-again { width: 26rem; border: 0; background: none; box-shadow: none }
.sign-in-again[open] { display: grid; gap: 1rem }
.sign-in-again > .row { order: -1 }
.sign-in-again::backdrop { background: var(--background) }

/* The frame */
body { background: var(--paper) }
.own-account { display: flex; align-items: center; gap: 0.5rem; color: inherit; text-decoration: none }
.day-picker { display: flex; align-items: center; border: 1px solid var(--border); border-radius: var(--radius); background: var(--card) }
.day-picker strong { min-width: 5.5rem; text-align: center }

/* On a phone the staff's links are at the bottom, where a tap for one could land on a toast's Undo. */
@media (max-width: 48rem) { .toasts { --toasts-inset: auto 1rem 4.25rem auto } }

/* Done's message has a blank button if there's no Undo. */
.toast button:empty { display: none }

/* Errands */
.kind-meal { --tone: var(--meal) }
.kind-linen { --tone: var(--linen) }
.kind-supply { --tone: var(--supply) }
.item-icon { display: inline-grid; flex: none; place-items: center; width: 1.75rem; height: 1.75rem; border-radius: 50%; color: var(--tone); background: color-mix(in oklab, var(--tone) 14%, transparent) }
.errand-label { display: inline-flex; align-items: center; gap: 0.5rem }
.errand-label small { white-space: nowrap; font-variant-numeric: tabular-nums }
.errands { display: flex; flex-wrap: wrap; gap: 0.375rem 1rem; margin: 0; padding: 0; list-style: none }

/* Visits */
.visits { display: grid; gap: 0.625rem; margin: 0; padding: 0; list-style: none }
.visit { display: grid; grid-template-columns: auto 1fr auto; align-items: center; gap: 0.5rem 1rem; padding: 0.875rem 1rem }
.visit-time { font-size: 1.375rem; font-variant-numeric: tabular-nums }
.visit h3 { display: flex; flex-wrap: wrap; align-items: center; gap: 0.125rem 0.5rem; margin: 0; font-family: inherit; font-size: 1rem }
.visit h3 a { color: inherit; text-decoration: none }
.visit h3 a:hover { text-decoration: underline }
.visit h3 small { font-weight: normal }
.visit > :is(.errands, .offer, .visit-note) { grid-column: 1 / -1 }
.visit-buttons { display: flex; justify-content: end; gap: 0.25rem }
.main-step { color: var(--primary-text); background: color-mix(in oklab, var(--primary) 12%, var(--card)); font-weight: 600 }
.main-step:hover { background: color-mix(in oklab, var(--primary) 20%, var(--card)) }
.time-menu { max-height: 18rem; overflow-y: auto; font-variant-numeric: tabular-nums }
.visit-done .visit-time { color: var(--muted-foreground) }
.visit-called_off { border-color: var(--quiet) }
.visit-called_off .visit-time { color: var(--muted-foreground); text-decoration: line-through }
.visit-note { margin: 0; color: var(--quiet); font-weight: 500 }
.offer { display: flex; flex-wrap: wrap; align-items: center; gap: 0.25rem 0.75rem; padding-top: 0.5rem; border-top: 1px dashed var(--border) }
.badge.resting { color: var(--quiet); background: var(--quiet-fill) }
.called-off-notice, .offers-notice { display: flex; align-items: center; justify-content: center; gap: 0.5rem; padding: 0.625rem 1rem }
.called-off-notice { color: var(--quiet); background: var(--quiet-fill); font-weight: 600 }
.offers-notice { border-bottom: 1px solid var(--border); color: inherit; background: var(--card) }

/* On a phone, a visit's buttons go below its errands. */
@media (max-width: 40rem) {
  .visit { grid-template-columns: auto 1fr }
  .visit-buttons { grid-column: 1 / -1; order: 1 }
  .visit-buttons:empty { display: none }
  .visit-buttons .main-step { flex: 1 }
}

/* My round */
main.round { max-width: 48rem }
.trolley { display: grid; gap: 0.625rem; padding: 1rem; border-radius: var(--radius); background: color-mix(in oklab, var(--primary) 7%, transparent) }
.trolley h2 { margin: 0; font-family: inherit; font-size: 1rem }
.round-day h2 { flex: 1; margin: 0 }
.held-days { margin-bottom: 0.75rem }
.held-days:empty { display: none }

/* Planning a round. Only its visits scroll, so the choices and the button are always in reach. */
dialog[open]:has(.round-choices) { display: flex; flex-direction: column; width: 40rem; height: 48rem }
.round-choices { display: grid; grid-template-columns: repeat(2, minmax(0, 1fr)); gap: 0.5rem 0.75rem }
.round-plan { display: flex; flex: 1; flex-direction: column; gap: 0.5rem }
.round-plan > p { margin: 0 }
.planned { flex: 1 1 0; min-height: 7rem; overflow-y: auto }
.planned > :is(ol, ul) { margin: 0; padding: 0; list-style: none }
.planned > * > li { display: grid; grid-template-columns: 3rem 5.5rem 1fr; align-items: center; gap: 0.25rem 0.5rem; padding-block: 0.5rem; border-top: 1px solid var(--border) }
.planned > ul > li { grid-template-columns: 9rem 1fr }
.planned h3 { margin: 1rem 0 0.5rem; font-family: inherit; font-size: 1rem }
.planned-time { font-variant-numeric: tabular-nums }

/* Entering errands */
dialog:has(.item-choices) { width: 44rem }
.pair { display: grid; grid-template-columns: 1fr 1fr; gap: 0.75rem }
.timing { display: flex; flex-wrap: wrap; gap: 0.75rem }
.timing > * { flex: 1 1 7rem }
.timing > .pair { flex: 2 1 16rem }
.rooms-field { display: grid; grid-template-columns: 1fr auto; gap: 0.375rem }
.rooms-field > :not(label, button) { grid-column: 1 / -1 }
.item-choices { display: grid; grid-template-columns: repeat(auto-fill, minmax(8.25rem, 1fr)); gap: 0.375rem; padding: 0; border: 0 }
.item-choices label { position: relative; display: flex; align-items: center; gap: 0.375rem; padding: 0.375rem; border: 1px solid var(--border); border-radius: var(--radius); font-size: 0.8125rem; cursor: pointer }
.item-choices input { position: absolute; inset: 0; width: 100%; height: 100%; margin: 0; opacity: 0; cursor: inherit }
.item-choices label:has(:checked) { border-color: var(--primary); background: color-mix(in oklab, var(--primary) 10%, transparent) }
.item-choices label:has(:focus-visible) { outline: 2px solid var(--ring) }
.quiet-summary { margin: 0; color: var(--quiet) }
.errand-buttons { display: flex; align-items: center; gap: 0.25rem }

/* Flags and offers */
:is(.flags, .offers) { padding: 0.875rem 1rem 0.375rem; border: 1px solid var(--border); border-radius: var(--radius); background: var(--card) }
:is(.flags, .offers) h2 { display: flex; align-items: center; gap: 0.5rem; margin: 0; font-family: inherit; font-size: 1rem }
:is(.flags, .offers) ul { max-height: 16rem; overflow-y: auto; margin: 0.25rem 0 0; padding: 0; list-style: none }
:is(.flags, .offers) li { display: flex; flex-wrap: wrap; align-items: center; gap: 0.25rem 1rem; padding-block: 0.5rem }
:is(.flags, .offers) li > a { color: inherit; font-weight: 600; text-decoration: none }
:is(.flags, .offers) .errand-label { min-width: 14.5rem }
:is(.flags, .offers) .reason { flex: 1 1 9rem; color: var(--muted-foreground); font-size: 0.875rem }
.flags { border-color: var(--flag-edge); background: var(--flag-fill) }
.flags h2 { color: var(--flag) }

/* A day drawn from left to right */
.track { position: relative; height: 1.5rem; border-radius: 0.375rem; background: color-mix(in oklab, var(--muted) 55%, transparent) }
.track > * { position: absolute }
.track-quiet { inset-block: 0; border-radius: 0.375rem; background: var(--quiet-fill) }
.track-now { inset-block: -0.1875rem; width: 2px; margin-left: -1px; background: var(--foreground); opacity: 0.55; pointer-events: none }
.marker { top: 50%; box-sizing: border-box; width: 0.875rem; height: 0.875rem; translate: -50% -50%; border: 2px solid var(--primary); border-radius: 50%; background: var(--card) }
.marker-claimed { background: var(--primary) }
.marker-done { border-color: var(--supply); border-radius: 0.1875rem; background: var(--supply) }
.hours { position: relative; height: 1.125rem; color: var(--muted-foreground); font-size: 0.75rem; font-variant-numeric: tabular-nums }
.hours > * { position: absolute; translate: -50% 0 }

/* A guest's room */
main.my-room { max-width: 64rem }
.next-knock { display: flex; align-items: center; justify-content: space-between; gap: 1rem; padding: clamp(1.25rem, 4vw, 2.25rem); border-radius: 1.25rem; color: #fff; background: linear-gradient(120deg, #9c3f52, #b8614e) }
.next-knock.is-quiet { background: linear-gradient(120deg, #2f2a5e, #574f9c) }
.next-knock h1 { margin: 0.25rem 0; font-size: clamp(1.625rem, 5vw, 2.5rem); font-variant-numeric: lining-nums }
.next-knock p { margin: 0 }
.next-knock .late-visit { margin-top: 0.625rem; padding: 0.5rem 0.75rem; border-radius: var(--radius); background: rgb(0 0 0 / 22%); font-weight: 600; overflow-wrap: anywhere }
.next-knock > svg { flex: none; width: clamp(2.5rem, 9vw, 4.5rem); height: auto; stroke-width: 1.25; opacity: 0.85 }
.guest-columns { display: grid; align-items: start; gap: 1rem }
.rest-lengths { display: grid; grid-template-columns: 1fr 1fr; gap: 0.5rem }
.rest-lengths button { min-height: 2.75rem }
.periods, .knocks { display: grid; margin: 0; padding: 0; list-style: none }
.periods:empty, .knocks:empty { display: none }
.periods { gap: 0.375rem }
.periods li { display: flex; align-items: center; gap: 0.5rem; padding-left: 0.75rem; border-radius: var(--radius); color: var(--quiet); background: var(--quiet-fill); font-weight: 600 }
.periods button { margin-left: auto }
.knocks li { display: grid; grid-template-columns: 3rem 1fr auto; align-items: center; gap: 0.75rem; padding-block: 0.625rem; border-top: 1px solid var(--border) }

@media (min-width: 52rem) {
  .guest-columns { grid-template: auto 1fr / 1fr 22rem }
  .guest-days { grid-area: 1 / 1 / 3 }
}

/* The board */
.board-columns { display: grid; align-items: start; gap: 1.5rem }
.overview { display: grid; gap: 1rem }
.tally { display: grid; grid-template-columns: repeat(3, 1fr); margin: 0; text-align: center }
.tally > div + div { border-left: 1px solid var(--border) }
.tally dt { color: var(--muted-foreground); font-size: 0.8125rem }
.tally dd { margin: 0; font-size: 1.75rem; font-weight: 600 }
.tally > :last-child dd { color: var(--primary-text) }
.timeline { display: grid; grid-template-columns: minmax(3.25rem, auto) 1fr; align-items: center; gap: 0.375rem 0.5rem }
.timeline > a { display: flex; align-items: center; gap: 0.25rem; color: inherit; font-size: 0.875rem; font-weight: 600; text-decoration: none }
.moon { display: flex; color: var(--quiet) }
.legend { display: flex; flex-wrap: wrap; gap: 0.25rem 1rem; margin: 0; padding: 0; color: var(--muted-foreground); font-size: 0.8125rem; list-style: none }
.legend li { display: flex; align-items: center; gap: 0.375rem }
.legend .marker { translate: none }
.legend .track-quiet { width: 1.25rem; height: 0.875rem }

@media (min-width: 60rem) {
  .board-columns { grid-template-columns: minmax(0, 7fr) minmax(0, 5fr) }
  .overview { position: sticky; top: 4.5rem; max-height: calc(100dvh - 5.5rem); overflow-y: auto }
}

/* One room */
.card > h2 { margin: 0 }
.chart { gap: 0.5rem }
.chart-rows, .daily { display: grid; gap: 0.375rem; margin: 0; padding: 0; list-style: none }
.chart-row { display: grid; grid-template-columns: 15rem 1fr 9.25rem; align-items: center; gap: 0.25rem 0.75rem }
.chart-row > :is(.track, .hours) { grid-column: 2 }
.chart-row > .errand-buttons { justify-content: end }
.bar { top: 50%; min-width: 0.25rem; height: 0.375rem; translate: 0 -50%; border-radius: 1rem; background: var(--tone); opacity: 0.75 }
.bar.is-flagged { background: repeating-linear-gradient(90deg, var(--flag) 0 4px, transparent 4px 7px) }
.daily li { display: flex; align-items: center; gap: 0.25rem }
.daily .errand-label { flex: 1 }

@media (max-width: 52rem) {
  .chart-rows { gap: 0.875rem }
  .chart-row { grid-template-columns: 1fr auto }
  .chart-row > :is(.track, .hours) { grid-column: 1 / -1; order: 1 }
}
