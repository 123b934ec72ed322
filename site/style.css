@import "stet/look";

@palette { color: #f2c14e }

:root {
  --font-heading: "Iowan Old Style", "Palatino Linotype", Palatino, Georgia, "Liberation Serif", serif;
  --radius: 0.7rem;
  background: #140f1f;
}

/* On a wide screen the board is as tall as the window, and the rest stands beside it. */
.game {
  --gold: #f2c14e;
  --stone: #2b2340;
  --stone-edge: #4a3f68;
  --panel-width: clamp(17rem, 30vw, 24rem);
  --board-width: max(20rem, min((100dvh - 2rem) / 1.06, 100vw - var(--panel-width) - 5rem, 60rem));

  display: grid;
  grid-template:
    "board header" auto
    "board speech" 1fr
    "board legend" auto
    "board controls" auto
    / var(--board-width) var(--panel-width);
  place-content: center;
  gap: 1rem 2.25rem;
  min-height: 100dvh;
  padding: 1rem;
  color: #ece6f7;
  background: radial-gradient(ellipse at 25% 25%, #33224d, #140f1f 70%);
}

header {
  grid-area: header;
  display: grid;
  gap: 0.75rem;
}

.masthead {
  display: flex;
  align-items: start;
}

.masthead > button { background: none }

h1 {
  flex: 1;
  margin: 0;
  color: var(--gold);
  font-size: 2.4rem;
  line-height: 1.05;
}

[role="tablist"] { gap: 0 }

[role="tab"] {
  flex: 1;
  flex-direction: column;
  gap: 0;
  height: auto;
  padding: 0.35rem 0;
}

[role="tab"][aria-selected="true"] { color: var(--gold) }

.tally {
  display: flex;
  justify-content: space-between;
  color: #b9b0d0;
}

/* The board */

.board {
  grid-area: board;
  position: relative;
  align-self: center;
  aspect-ratio: 1000 / 1060;
  padding: 0;
  user-select: none;
}

#backdrop,
#scene {
  position: absolute;
  width: 100%;
  height: 100%;
}

#dragon {
  position: absolute;
  aspect-ratio: 410 / 428;
  anchor-name: --dragon;
}

/* A notice lies over the dragon, where it hides nothing that's needed for play. */
@supports (position-anchor: --dragon) {
  .toasts {
    --toasts-inset: auto auto anchor(bottom) anchor(left);

    position-anchor: --dragon;
    width: anchor-size(width);
    padding: 0;
  }

  .toast {
    gap: 0;
    min-width: 0;
    padding: 0.5em 0.25em 0.5em 0.7em;
    font-size: clamp(0.75rem, 2.2vmin, 1rem);
    line-height: 1.25;
  }
}

/* One finger drags over the floor, and two zoom the page. */
.squares {
  position: absolute;
  display: grid;
  aspect-ratio: 1;
  cursor: pointer;
  touch-action: pinch-zoom;
  -webkit-tap-highlight-color: transparent;
}

/* A finger can still scroll the page from the sketch. */
.sketch-rows {
  position: absolute;
  display: grid;
  grid-auto-rows: 1fr;
  touch-action: manipulation;
  -webkit-tap-highlight-color: transparent;
}

.squares button,
.sketch-rows button {
  min-width: 0;
  min-height: 0;
  padding: 0;
  background: none;
  outline-offset: -3px;
}

.sketch-rows button {
  border-radius: 0.5rem;
  outline-color: #2c1b0e;
  cursor: pointer;
}

.sketch-rows button[aria-disabled="true"] { cursor: default }

@media (hover: hover) {
  .sketch-rows button:not([aria-disabled="true"]):hover { box-shadow: inset 0 0 0 3px #b5651d }
}

/* The panel */

/* The speech's room doesn't depend on what's said, or a remark would move the floor and the buttons
   from under a finger. It has at least six lines, and a longer remark scrolls. */
.speech {
  --inset: 1rem;

  grid-area: speech;
  position: relative;
  contain: size;
  min-height: calc(6lh + 2 * var(--inset));
  font: 1.2rem / 1.4 var(--font-heading);
}

.speech [role="status"] {
  max-height: 100%;
  margin: 0;
  padding: var(--inset) calc(var(--inset) + 0.25rem);
  overflow-y: auto;
  border-radius: 1rem;
  color: #2c1b0e;
  background: #f6e9c6;
}

.legend {
  grid-area: legend;
  display: grid;
  gap: 0.35rem;
  margin: 0 0 0.75rem;
  padding: 0;
  color: #b9b0d0;
}

.legend li {
  display: flex;
  align-items: center;
  gap: 0.6rem;
  margin: 0;
}

.legend b {
  margin-right: 0.25rem;
  color: #ece6f7;
}

.legend canvas {
  flex: none;
  width: 1.9rem;
  height: 1.9rem;
  border-radius: 0.3rem;
  background: #f0dfb4;
}

.controls {
  grid-area: controls;
  display: grid;
  gap: 0.6rem;
}

.controls > div,
.tools > div {
  display: grid;
  grid-auto-columns: 1fr;
  grid-auto-flow: column;
  gap: 0.5rem;
}

/* The pencil shares a row, since a phone has no room for another. */
.tools { grid-template-columns: minmax(0, 4.4fr) minmax(0, 1fr) }

.controls button {
  min-width: 0;
  min-height: 2.75rem;
  padding-inline: 0.4rem;
}

.controls button:not(.ghost, .primary) {
  border: 2px solid var(--stone-edge);
  background: var(--stone);
}

.controls button:not(.ghost, .primary):hover:enabled { background: #372d52 }

.controls button:not(.ghost, .primary)[aria-pressed="true"] {
  border-color: var(--gold);
  background: #4a3a52;
  box-shadow: 0 0 1rem rgb(242 193 78 / 0.25);
}

/* The pencil is a switch, so it doesn't look like a fifth thing that's been chosen. */
#pencil[aria-pressed="true"] {
  border-color: var(--gold);
  color: #2c1b0e;
  background: #f6e9c6;
}

.tools { height: 5.6rem }

.next button {
  height: auto;
  font-size: 1.1rem;
  line-height: 1.1;
  white-space: normal;
}

.things button,
#pencil {
  flex-direction: column;
  gap: 0.15rem;
  height: auto;
  padding: 0.6rem 0 0.4rem;
}

.things canvas,
#pencil svg {
  width: min(3rem, 4.7vw);
  height: min(3rem, 4.7vw);
}

#pencil svg { scale: 0.7 }

/* In a narrow panel the labels shrink, and the buttons stay as they are. */
.tries { container-type: inline-size }

@container (max-width: 21rem) {
  .tries button {
    column-gap: 0.2rem;
    font-size: 4.1cqw;
  }
}

/* No label in this row ever changes, so each button can be as wide as its own needs. */
.controls > .edits {
  container-type: inline-size;
  grid-auto-columns: auto;
  gap: 0;
}

.edits button {
  column-gap: 0.25rem;
  padding-inline: 0.1rem;
  font-size: min(0.875rem, 4.6cqw);
}

/* The help */

.help {
  width: min(36rem, 100vw - 1.5rem);
  border: 2px solid var(--stone-edge);
  color: inherit;
  background: #1f1830;
  font-size: 1rem;
}

.help h2 {
  outline: none;
  color: var(--gold);
  font: 700 1.6rem var(--font-heading);
}

.help p { color: inherit }

/* The way out stays in view, though the rules are longer than a phone's screen. */
.help > button {
  position: sticky;
  bottom: 0;
  width: 100%;
  box-shadow: 0 1.5rem 0 2rem #1f1830;
}

.help figcaption {
  margin-top: 0.4rem;
  color: #b9b0d0;
  font-size: 0.9rem;
  text-align: center;
}

.example {
  display: grid;
  grid-template-columns: 1fr auto 1fr;
  align-items: center;
  gap: 0.5rem;
}

.example > div {
  display: grid;
  grid-template-columns: repeat(5, minmax(0, 1fr));
  gap: 0.15rem;
  padding: 0.3rem;
  border-radius: 0.4rem;
}

.example canvas {
  width: 100%;
  aspect-ratio: 1;
}

.as-it-lay { background: #463d5e }

.as-sketched { background: #f0dfb4 }

/* A short window or a narrow one gets a smaller title and buttons, and a legend on one line. */
@media (max-height: 47rem), (max-width: 60rem), (max-aspect-ratio: 1) {
  .game { row-gap: 0.5rem }

  header { gap: 0.25rem }

  .masthead { align-items: center }

  h1 { font-size: min(1.5rem, 5.8vw) }

  .speech {
    --inset: 0.6rem;

    font-size: 1.05rem;
    line-height: 1.3;
  }

  .legend {
    grid-template-columns: repeat(3, 1fr);
    margin: 0;
    font-size: 0.75rem;
    line-height: 1.2;
  }

  .legend li {
    align-items: start;
    gap: 0.35rem;
  }

  .legend b { display: block }

  .controls { gap: 0.4rem }

  .tools { height: 4rem }

  .things button,
  #pencil { padding-block: 0.2rem }

  .things canvas,
  #pencil svg {
    width: 2rem;
    height: 2rem;
  }
}

/* An upright screen has one column. The buttons come before the speech, so that they're in view with
   the floor. */
@media (max-width: 44rem), (max-aspect-ratio: 1) {
  .game {
    --board-width: min(100vw - 1rem, max(24rem, (100dvh - 31rem) / 1.06));

    grid-template: "header" "board" "controls" "speech" "legend" / var(--board-width);
    align-content: start;
    padding: 0.5rem;
  }

  .tally { font-size: 0.8rem }

  .edits button { min-height: 2.25rem }
}

/* A phone on its side has a board that's as tall as the screen, with all that's needed for play
   beside it. Only the legend is left below. */
@media (max-height: 34rem) and (min-width: 35rem) {
  .game {
    --board-width: min((max(100dvh, 20rem) - 0.5rem) / 1.06, 100vw - 18.5rem);
    --legend-height: 2.75rem;

    grid-template:
      "board header" auto
      "board speech" 1fr
      "board controls" auto
      "legend legend" auto
      / var(--board-width) minmax(0, 28rem);
    gap: 0.25rem 0.5rem;
    min-height: calc(100dvh + var(--legend-height));
    padding: 0.25rem 0.5rem;
  }

  header { gap: 0 }

  h1 { font-size: 1rem }

  .masthead > button {
    height: 1.75rem;
    min-height: 0;
  }

  [role="tab"] {
    min-height: 0;
    padding: 0.1rem 0 0.2rem;
    line-height: 1.1;
  }

  .tally { font-size: 0.8rem }

  .speech {
    --inset: 0.45rem;

    font-size: clamp(0.9rem, 2vw, 1.05rem);
    line-height: 1.2;
  }

  .legend {
    align-content: center;
    height: var(--legend-height);
  }

  .controls,
  .controls > div,
  .tools > div { gap: 0.25rem }

  .controls button {
    column-gap: 0.2rem;
    min-height: 2.5rem;
    padding-inline: 0.1rem;
    font-size: clamp(0.75rem, 1.9vw, 0.875rem);
  }

  .tools { height: 3.25rem }

  .things button,
  #pencil { gap: 0 }

  .things canvas,
  #pencil svg {
    width: 1.5rem;
    height: 1.5rem;
  }

  .edits button { min-height: 2rem }
}

/* In high contrast, the look stops the browser from recoloring whatever is on or chosen. So these
   have to outrank every color above. */
@media (forced-colors: active) {
  .game :is([aria-pressed="true"], [aria-selected="true"]) {
    border-color: ButtonText !important;
    outline-color: HighlightText !important;
    outline-offset: -5px;
    color: HighlightText !important;
    background: Highlight !important;
    box-shadow: none !important;
  }

  /* A button that can't be pressed is dashed, since a faded one is hard to read. */
  .game button:disabled {
    border-style: dashed !important;
    opacity: 1;
  }

  /* The things are drawn to be seen on stone. */
  .things canvas {
    forced-color-adjust: none;
    border-radius: 0.3rem;
    background: var(--stone);
  }
}
