@import "stet/look";

/* Chart blue on warm paper. The build works out the page's other colors from these. */
@palette { color: #1c5a8c; gray: warm }

:root {
  --font-size: 15px;
  --font-heading: "Iowan Old Style", "Palatino Linotype", Palatino, Charter, Georgia, serif;
}

.narrow-form { max-width: 30rem }

/* The place for notices is a hidden element, so a screen's heading isn't the first child. */
main > [hidden] + h1 { margin-top: 0 }

/* Two columns, of which one is a compass that stays in view. */
.beside-compass { display: grid; gap: 2rem 3.5rem; align-items: start }
.beside-compass > * { min-width: 0 }
.beside-compass .stack > :is(h2, hgroup):not(:first-child) { margin-top: 1rem }
tr:has(.me) { --row-background: var(--selected) }
.list > li { align-items: center }
.compact td .badge { white-space: normal }
figcaption { color: var(--muted-foreground); font-size: 0.875rem; text-align: center }

@media (width >= 56rem) {
  .beside-compass { grid-template: auto 1fr / 1fr 1fr; row-gap: 0 }
  .beside-compass > figure { position: sticky; top: 4.5rem; grid-area: 1 / 2 / 3 }
  .beside-compass > figure + * { margin-top: 1.5rem }
}

/* These tables stay tables on a phone, since their rows are there to be compared. */
@media (width < 40rem) {
  .compact :is(th, td) { padding-inline: 0.3rem; font-size: 0.85rem }
  .compact th { white-space: normal }
  .compact td.wrap { min-width: 4rem }
}

.sign-in { width: 100%; max-width: 24rem; margin-inline: auto }
.signed-out { visibility: hidden }
.sign-in-again { width: 26rem; border: 0; background: none; box-shadow: none }
.sign-in-again[open] { display: grid; gap: 1rem }
.sign-in-again > .row { order: -1 }
.sign-in-again::backdrop { background: var(--background) }
fieldset[name=code] { display: contents }
