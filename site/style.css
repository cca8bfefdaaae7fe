@import "stet/look";

/* Coal and a cap lamp's yellow. Green, amber and red are kept for the state of a set. */
@palette { color: #f2b705; gray: warm; buttons: ink }

:root { --radius: 6px; --lamp: #f2b705 }

.brand svg { background: var(--lamp); color: #1c1917 }
.columns { --column-width: 19rem }
.columns > .card { align-content: start }

.entrance { max-width: 28rem; padding-block-start: 10vh }
.entrance .brand { display: grid; justify-items: center; gap: 0.25rem; padding-block-end: 1rem; text-align: center }
.entrance .brand svg { box-sizing: border-box; width: 3.5rem; height: 3.5rem; padding: 0.625rem; border-radius: 0.875rem }
.entrance .brand strong { font-size: 1.5rem }

.sign-in { width: 100%; max-width: 24rem; margin-inline: auto }
.sign-in h1, .entrance h1 { font-size: 1.25rem }
.signed-out { visibility: hidden }
.sign-in-again { width: 26rem; border: 0; background: none; box-shadow: none }
.sign-in-again[open] { display: grid; gap: 1rem }
.sign-in-again > .row { order: -1 }
.sign-in-again::backdrop { background: var(--background) }

/* Each status has one color, wherever it's drawn. */
.is-ready { --status: var(--success); --status-soft: var(--success-soft) }
.is-due { --status: var(--warning); --status-soft: var(--warning-soft) }
.is-unusable, .is-overdue { --status: var(--destructive); --status-soft: var(--destructive-soft) }
.is-on_bench { --status: light-dark(#1d5fae, #8fbcf5); --status-soft: light-dark(#e6f0fc, #1b2c44) }
.is-awaiting_check { --status: light-dark(#6c3fb5, #c3a8f5); --status-soft: light-dark(#f1eafc, #2e2345) }
.is-retired { --status: var(--muted-foreground); --status-soft: var(--secondary) }

/* The number of teams, beside the racks. */
.board { display: grid; overflow: hidden; border: 1px solid var(--border); border-radius: calc(var(--radius) * 2); background: var(--card) }
.board .racks { display: grid; align-content: start; gap: 1rem; padding: 1rem }
.board .racks a { border-radius: 0.75rem; text-decoration: none }
.board .racks a:hover { translate: 0 -2px }
@media (min-width: 52rem) {
  .board { grid-template-columns: 17rem 1fr }
  .board .racks { padding: 1.25rem 1.5rem }
}

.facts { display: grid; gap: 0.375rem; margin: 0; padding-block-start: 0.75rem; border-block-start: 1px solid var(--border) }
.facts div { display: flex; justify-content: space-between; align-items: baseline; gap: 1rem }
.facts dt { color: var(--muted-foreground); font-weight: normal }
.facts dd { margin: 0; font-weight: 600 }

.problem { justify-items: center; padding: 15vh 1rem; text-align: center }
.account-form { max-width: 28rem }
.facts a { color: inherit }
