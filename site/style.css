@import "stet/look";

@palette { color: #ffcb30; gray: cool }

:root {
  --font-heading: "Iowan Old Style", "Palatino Linotype", Palatino, Georgia, serif;
  --radius: 10px;
  --night: #111923;
  --dusk: #1c2836;
  --paper: #fbf3e0;
  --mist: #a9bccd;
  --lamp: #ffcb30;
  --ember: #ff9a76;
}

body {
  background: var(--night);
}

h2 {
  font-family: var(--font-heading);
  font-size: 1.6rem;
}

.game {
  display: grid;
  grid-template: auto minmax(12rem, 1fr) auto / minmax(0, 1fr);
  height: 100dvh;
  background: var(--night);
  color: var(--paper);
}

.game :is(h1, h2, p, dl, dd) {
  margin: 0;
}

.game > header,
.game > footer {
  display: grid;
  grid-template-columns: auto 1fr auto;
  align-items: center;
  gap: 0.4rem 2rem;
  padding: 0.75rem 1.5rem;
}

h1,
.score dt {
  color: var(--mist);
  font: 600 0.7rem/1.4 var(--font-sans);
  letter-spacing: 0.14em;
  text-transform: uppercase;
}

.level-name {
  color: var(--paper);
  font: 600 1.45rem/1.2 var(--font-heading);
}

.tip {
  color: #f0dcae;
  font: italic 1.05rem/1.3 var(--font-heading);
  text-align: center;
}

.stage {
  position: relative;
}

canvas {
  position: absolute;
  width: 100%;
  height: 100%;
  outline-offset: -2px;
  touch-action: manipulation;
  -webkit-tap-highlight-color: transparent;
}

canvas.aiming {
  cursor: pointer;
}

.score {
  display: flex;
  gap: 1.1rem;
  text-align: center;
}

.score dd {
  font: 600 1.6rem/1.1 var(--font-sans);
}

.score .over dd {
  color: var(--ember);
}

/* The longest outlook lies unseen behind the real one, and sets its height. So a change of words
   doesn't resize the gutter under the pointer. */
footer > p {
  grid-area: 1 / 2;
  line-height: 1.3;
}

.outlook-room {
  visibility: hidden;
}

.outlook {
  display: grid;
  align-items: center;
  align-self: stretch;
  contain: size;
  overflow-y: auto;
  color: var(--mist);
}

.actions,
.tools {
  display: flex;
  gap: 0.5rem;
}

.actions button {
  min-height: 2.75rem;
  touch-action: manipulation;
}

/* In a short window it reaches over the footer, whose disabled buttons would otherwise be on top. */
.ending {
  position: absolute;
  z-index: 1;
  inset: 50% auto auto 50%;
  translate: -50% -50%;
  display: grid;
  justify-items: center;
  gap: 0.6rem;
  width: min(23rem, 92%);
  padding: 1.5rem;
  border: 1px solid #ffffff22;
  border-radius: 1rem;
  background: #111923ee;
  box-shadow: 0 1rem 3rem #0009;
  text-align: center;
}

.ending .choices {
  display: grid;
  justify-items: center;
  gap: 0.6rem;
  margin-top: 0.5rem;
  anchor-name: --card-buttons;
}

.ending .warnings {
  color: var(--ember);
}

.stars {
  display: inline-flex;
  gap: 0.15em;
  color: #5b6c7e;
  line-height: 1;
}

.stars .earned svg {
  color: var(--lamp);
  fill: currentColor;
}

.ending .stars svg {
  width: 2.2rem;
  height: 2.2rem;
}

/* Toasts keep clear of the buttons, above and below. */
.toasts {
  --toasts-inset: 4.25rem 0.75rem auto auto;
}

/* They're drawn over everything, so while there's a card they stack upward from above its buttons. */
@supports (anchor-name: --card-buttons) {
  .game:has(.ending) .toasts {
    position-anchor: --card-buttons;
    --toasts-inset: auto 0.75rem max(anchor(top) + 0.5rem, 100dvh - 8rem) auto;
  }
}

dialog {
  background: var(--night);
  color: var(--paper);
}

dialog header {
  display: flex;
  align-items: baseline;
  gap: 1rem;
}

dialog header button {
  margin-left: auto;
}

.uncopied textarea {
  margin-top: 0.4rem;
  resize: none;
}

.help {
  width: 40rem;
  max-width: 94vw;
}

.help .legend {
  display: grid;
  grid-template-columns: auto 1fr;
  gap: 0.8rem 1rem;
  margin-block: 1rem;
}

.legend dt {
  text-align: center;
  white-space: nowrap;
}

/* These match the figures that picture/markings.stet draws. */
.figure {
  display: inline-block;
  margin-inline: 0.1rem;
  padding: 0.1rem 0.55rem;
  border-radius: 1rem;
  font-weight: 700;
}

.strongest { background: #e6f8ff; color: #0b3650; }
.weaker { background: #0e3f5c; color: #bfe3f5; }
.holding { background: #f7c065; color: #3d1f05; }
.bursting { background: #c92f22; color: #fff; }
.spilling { background: #15608a; color: #fff; }

.picker {
  width: 56rem;
  max-width: 94vw;
}

.picker .total {
  color: var(--lamp);
}

.picker ol {
  display: grid;
  grid-template-columns: repeat(auto-fill, minmax(min(12rem, 45%), 1fr));
  gap: 0.75rem;
  margin: 0;
  padding: 0;
  list-style: none;
}

.picker li {
  display: grid;
  margin: 0;
}

.picker li button {
  display: grid;
  grid-template: auto 1fr auto / 1fr;
  gap: 0.3rem;
  padding: 0.75rem;
  border: 1px solid transparent;
  border-radius: var(--radius);
  background: var(--dusk);
  text-align: left;
}

.picker li button:is(:hover, [aria-current="true"]) {
  border-color: var(--lamp);
}

.picker small,
.weather p {
  display: flex;
  flex-wrap: wrap;
  justify-content: space-between;
  color: var(--mist);
}

.picker h3 {
  margin: 1rem 0 0.5rem;
  font: 600 1.1rem/1.3 var(--font-heading);
}

.weathers {
  display: grid;
  grid-template-columns: repeat(auto-fit, minmax(min(15rem, 100%), 1fr));
  gap: 0.75rem;
  margin: 0;
}

.weather {
  display: grid;
  grid-template-columns: auto 1fr auto;
  align-items: center;
  gap: 0.4rem 0.5rem;
  margin: 0;
  padding: 0.75rem;
  border: 1px solid transparent;
  border-radius: var(--radius);
  background: var(--dusk);
}

.weather.current {
  border-color: var(--lamp);
}

.weather .tally {
  grid-column: span 2;
  color: var(--lamp);
  text-align: right;
}

.weather input {
  grid-column: span 2;
  min-width: 0;
}

.weather p {
  grid-column: span 3;
  align-items: center;
  font-size: 0.82rem;
}

.weather .refusal {
  color: var(--ember);
}

.thumbnail {
  width: 100%;
  height: auto;
  stroke-linecap: round;
}

.gap-wide { stroke: #39a5cc; stroke-width: 22; }
.gap-narrow { stroke: #6f9c42; stroke-width: 13; }
.end-drain { fill: #05090e; stroke: #8d7063; stroke-width: 12; }
.end-home { fill: var(--lamp); }

@media (max-width: 64rem) {
  .game > footer { column-gap: 1rem; }
  footer > p { font-size: 0.82rem; }
  .game > header { column-gap: 0.75rem; }
  .tools { gap: 0; }

  /* Screen readers still get these labels. */
  .tools button span {
    position: absolute;
    width: 1px;
    overflow: hidden;
    clip-path: inset(50%);
  }
}

/* A tablet has room for all of them but Copy link's. */
@media (44rem < width <= 64rem) {
  .tools button:not(.copy) span { all: unset; }
}

@media (max-width: 44rem) {
  .game > header,
  .game > footer {
    gap: 0.3rem 0.9rem;
    padding: 0.5rem 0.75rem;
  }

  .game > header { grid-template-columns: 1fr auto; column-gap: 0.2rem; }
  .game > footer { grid-template-columns: auto 1fr; }
  .level-name { font-size: 1.1rem; }
  .tip { grid-area: 2 / span 2; font-size: 0.95rem; text-align: left; }
  .tools button { width: clamp(2rem, 9vw, 2.4rem); padding-inline: 0; }
  .score { gap: 0.6rem; }
  .actions { grid-column: span 2; gap: 0.3rem; }
  .actions button { flex: 1; padding-inline: 0.3rem; }
}

/* However large the text, a tall window has the whole gutter in view. "Portrait" takes in a square
   window too, which the camera counts as wide. They needn't agree, since this only shares out the
   height, and has no say in which way the water runs. */
@media (orientation: portrait) {
  .game { grid-template-rows: max-content minmax(min(12rem, 45dvh), 1fr) auto; }
  .game > header { max-height: 45dvh; overflow-y: auto; }
}

@media (max-height: 30rem) {
  .game > header,
  .game > footer {
    gap: 0.2rem 1rem;
    padding: 0.25rem 0.75rem;
  }

  .level-name { font-size: 1.1rem; }
  .tip,
  footer > p { font-size: 0.82rem; }
}

@media (prefers-reduced-motion: no-preference) {
  .ending {
    animation: appear 0.3s ease-out;
  }
}

@keyframes appear {
  from {
    opacity: 0;
  }
}
