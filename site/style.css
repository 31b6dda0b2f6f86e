@import "stet/look";

/* Red dirt. The build works out the page's other colors from it. */
@palette { color: #b4481f; gray: warm }

:root {
  --font-heading: Rockwell, "Roboto Slab", Georgia, "DejaVu Serif", serif;
  --font-size: 16px;
  --cab: #b4481f;
  --steel: light-dark(#4a423d, #8f857d);
}

/* Whatever is drawn for one kind of goods takes its colors from these. */
.chilled {
  --goods: #62b5e5;
  --goods-tint: light-dark(#e2f2fb, #14303f);
  --goods-text: light-dark(#0b5380, #a5d8f5);
}

.dry {
  --goods: #e3ab4e;
  --goods-tint: light-dark(#fbefd8, #3a2c12);
  --goods-text: light-dark(#74490a, #f2cf8f);
}

/* Whatever people type wraps inside its box. Unlike break-word, this lets a flex or grid item shrink. */
body { overflow-wrap: anywhere }

/* The look keeps a button or a menu on one line, which won't do for one that shows a name. */
.shows-name { height: auto; max-width: 100%; white-space: normal; text-align: start }
[role=menu], [role=listbox] { max-width: min(30rem, 100vw - 1rem) }
[role=menuitem], [role=option] { height: auto; white-space: normal }

main > .alert { max-width: none }

.shell > header { height: auto; min-height: 3.25rem; border-top: 4px solid var(--primary) }
.shell > header > :not(.brand) { flex-shrink: 0 }
.brand { font-family: var(--font-heading); font-size: clamp(0.8rem, 3.7vw, 1.05rem) }

/* The person's name wraps in the room that the links leave, and is left out if there's too little. */
.account-name { max-width: min(16rem, 100vw - 56rem) }
@media (max-width: 62rem) { .account-name { display: none } }

.sign-in { width: 100%; max-width: 24rem; margin-inline: auto }
.signed-out { visibility: hidden }
.sign-in-again { width: 26rem; border: 0; background: none; box-shadow: none }
.sign-in-again[open] { display: grid; gap: 1rem }
.sign-in-again > .row { order: -1 }
.sign-in-again::backdrop { background: var(--background) }
fieldset[name=code] { display: contents }
.run-form { width: 100%; max-width: 34rem; margin-inline: auto }
.short-form { max-width: 28rem }
.field-pair { display: grid; grid-template-columns: repeat(2, minmax(0, 1fr)); gap: 1rem }

/* A dialog may be drawn inside a table's cell, whose text styles it would inherit. */
.form-dialog { width: 30rem; font-size: 1rem; text-align: start; white-space: normal }

/* A station's mark, as it's stencilled on a crate. */
.mark {
  display: inline-block;
  min-width: 2.75rem;
  padding: 0.1rem 0.3rem;
  border: 1.5px solid currentColor;
  border-radius: 4px;
  font: 700 0.8rem/1.3 ui-monospace, monospace;
  text-align: center;
  text-transform: uppercase;
}

/* A run's figures and reservations, beside its diagram. */
.run-sheet { display: grid; grid-template-columns: minmax(0, 1fr); gap: 2rem 2.5rem; align-items: start }
.centered { text-align: center }

@media (min-width: 60rem) {
  .run-sheet { grid-template-columns: minmax(0, 1fr) 22rem }
}

@media print {
  :root { --font-size: 13px }
  .screen-only, .shell > header { display: none }
  .run-sheet { grid-template-columns: minmax(0, 1fr) 17rem; gap: 1.5rem }
}
