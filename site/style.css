@import "stet/look";

/* The build works out the page's colors from this one, which is the red of a jujube. */
@palette { color: #a8485a; gray: warm }

:root {
  --radius: 0.75rem;
  --font-sans: system-ui, "PingFang TC", "Noto Sans TC", "Microsoft JhengHei", "Liberation Sans", sans-serif;
  --font-heading: Georgia, "Noto Serif TC", "Songti TC", "Liberation Serif", serif;
  --background: light-dark(#fcf8f4, #191514);
  --meal: light-dark(#a55a12, #f0b26b);
  --linen: light-dark(#2b6f94, #8cc6e6);
  --supply: light-dark(#3f7550, #94d0a4);
  --quiet: light-dark(#574f9c, #b9b2f0);
  --quiet-fill: light-dark(#e6e2f6, #322d4f);
}

/* Signing in */
.sign-in { width: 100%; max-width: 24rem; margin-inline: auto }
.signed-out { visibility: hidden }
.sign-in-again { width: 26rem; border: 0; background: none; box-shadow: none }
.sign-in-again[open] { display: grid; gap: 1rem }
.sign-in-again > .row { order: -1 }
.sign-in-again::backdrop { background: var(--background) }

/* The frame */
.own-account { display: flex; align-items: center; gap: 0.5rem; color: inherit; text-decoration: none }
.day-picker { display: flex; align-items: center; border: 1px solid var(--border); border-radius: var(--radius); background: var(--card) }
.day-picker strong { min-width: 5.5rem; text-align: center }

/* Errands */
.kind-meal { --tone: var(--meal) }
.kind-linen { --tone: var(--linen) }
.kind-supply { --tone: var(--supply) }
.item-icon { display: inline-grid; flex: none; place-items: center; width: 1.75rem; height: 1.75rem; border-radius: 50%; color: var(--tone); background: color-mix(in oklab, var(--tone) 14%, transparent) }
.errand-label { display: inline-flex; align-items: center; gap: 0.5rem }
.errand-label small { white-space: nowrap; font-variant-numeric: tabular-nums }
.errands { display: flex; flex-wrap: wrap; gap: 0.375rem 1rem; margin: 0; padding: 0; list-style: none }

/* Visits */
.visits { display: grid; gap: 0.625rem; margin: 0; padding: 0; list-style: none }
.visit { display: grid; grid-template-columns: auto 1fr auto; align-items: center; gap: 0.5rem 1rem; padding: 0.875rem 1rem }
.visit-time { font-size: 1.375rem; font-variant-numeric: tabular-nums }
.visit h3 { margin: 0; font-family: inherit; font-size: 1rem }
.visit h3 a { color: inherit; text-decoration: none }
.visit h3 a:hover { text-decoration: underline }
.visit h3 small { font-weight: normal }
.visit > .errands { grid-column: 1 / -1 }
