@import "stet/look";

/* Coal and a cap lamp's yellow. Green, amber and red are kept for the state of a set. */
@palette { color: #f2b705; gray: warm; buttons: ink }

:root { --radius: 6px }

.shell > header .brand svg, .entrance .brand svg { color: #f2b705 }
.entrance { padding-block-start: 10vh }
.entrance .brand { display: grid; justify-items: center; gap: 0.25rem; text-align: center }
.entrance .brand svg { width: 3rem; height: 3rem }
.entrance .brand strong { font-size: 1.5rem }

.sign-in { width: 100%; max-width: 24rem; margin-inline: auto }
.signed-out { visibility: hidden }
.sign-in-again { width: 26rem; border: 0; background: none; box-shadow: none }
.sign-in-again[open] { display: grid; gap: 1rem }
.sign-in-again > .row { order: -1 }
.sign-in-again::backdrop { background: var(--background) }
fieldset[name=code] { display: contents }
