@import "stet/look";

@palette { color: #4b3fc9 }

:root {
  --radius: 10px;
  --font-heading: ui-rounded, "Nunito", "Trebuchet MS", system-ui, sans-serif;
  --desk: light-dark(#f1ece2, #0c0d17);
  --card: light-dark(#fffdf8, #191b2b);
  --line: light-dark(#ddd5c5, #2d3047);
  --strong: light-dark(#1d2040, #f4f0e6);
  --quiet: light-dark(#625e6e, #a3a5bb);
  --caution: light-dark(#ffe29a, #5c4310);
}

html, body { margin: 0; background: var(--desk) }

/* The layout

   A wide window, of over 62rem, has a panel on each side of the sheet. A narrow one has them under
   it, in two columns, or in one if it's 36rem or less. An upright window of 36rem or less is what's
   meant by a phone. */

:root {
  /* These heights are measured from the page, and rounded. Measure again if their parts change. */
  --one-row-header: 4.25rem;
  --two-row-header: 6.5rem;  /* The title is 2rem, the buttons 2.75rem, and three gaps 0.6rem each. */
  --title-row: 3.1rem;       /* This is the title and its gaps, which stop just short of the buttons. */
  --one-line-hint: 3.25rem;  /* This has some space below it too. */
  --two-line-hint: 4rem;
  --tools-row: 5rem;         /* This includes the panel's padding above it. */
  --paints-row: 4.5rem;      /* A tablet's warning fits in this too. */
  --banner: 3.5rem;          /* This is the notice, or a phone's warning, and a gap. */
}

.app {
  --header: var(--one-row-header);
  display: grid;
  justify-content: center;
  align-items: start;
}

@media (width > 62rem) {
  .app {
    --panel: 15rem;
    grid-template:
      "header header header" auto
      "tools sheet settings" auto
      "tools sheet print" 1fr / var(--panel) minmax(0, max(24rem, var(--tallest))) var(--panel);
    gap: 0 1.5rem;
    padding: 0 1.25rem;
  }

  /* In a low window, the sheet stays whole while the panels scroll. */
  .app > main { position: sticky; top: 0.75rem }
}

@media (width <= 62rem) {
  .app { gap: 0 1rem; max-width: max(36rem, 72dvh); margin: 0 auto; padding: 0 0.75rem 1.5rem }
}

@media (36rem < width <= 62rem) {
  .app { grid-template: "header header" "sheet sheet" "tools settings" "print settings" 1fr / 1fr 1fr }
}

@media (width <= 36rem) {
  .app {
    --header: var(--two-row-header);
    grid-template: "header" "sheet" "tools" "settings" "print" / minmax(0, 1fr);
  }

  .toolbox { margin-bottom: 0.75rem }
}

/* The sheet may be as tall as the window, less what has to be in sight with it. Just one of these
   three applies to any window. */
.app {
  @media (width > 62rem) {
    --tallest: calc(100dvh - var(--header) - var(--one-line-hint));
  }

  @media (width <= 62rem) and (orientation: landscape) {
    --tallest: calc(100svh - var(--header) - 0.75rem);
  }

  /* It always leaves space for the five tools, and a tablet allows for a phone's header. It's only
     taller than a square sheet of the full width where there's space for the paints too. */
  @media (width <= 62rem) and (orientation: portrait) {
    --with-tools: calc(100svh - var(--two-row-header) - var(--two-line-hint) - var(--tools-row));
    --with-paints: calc(var(--with-tools) - var(--paints-row));
    --full-width: calc(100vw - 2 * 0.75rem);
    --tallest: clamp(var(--with-paints), var(--full-width), var(--with-tools));
  }
}

/* The header */

.app > header { grid-area: header; display: flex; align-items: center; gap: 0.6rem; height: var(--header) }
.app > header img { width: 2rem; height: 2rem }
h1 { margin: 0 auto 0 0; font-size: 1.35rem; font-weight: 800; letter-spacing: -0.02em; color: var(--strong) }
.actions { display: flex; gap: 0.4rem }

/* The buttons wrap onto a row of their own, whose height depends on whether they're for touch. */
@media (width <= 36rem) {
  .app > header { flex-wrap: wrap; height: auto; padding: 0.6rem 0 }
  .actions { width: 100%; gap: 0.2rem }
  .actions > :not(.icon) { padding-inline: 0.55rem; font-size: 0.875rem }
  .actions > [aria-label="Help"] { margin-right: auto }
  .actions .primary svg { display: none }
}

/* The sheet */

.app > main { grid-area: sheet }

.hint {
  margin: 0.7rem 0 0;
  text-align: center;
  font-size: 0.875rem;
  color: var(--quiet);

  @media (width <= 62rem) { margin-bottom: 0.7rem }
}

.sheet {
  position: relative;
  width: min(100%, var(--tallest) * var(--shape));
  aspect-ratio: var(--shape);
  margin-inline: auto;
  box-shadow: 0 0 0 1px var(--line), 0 14px 34px -14px rgb(20 16 40 / 0.55);
  cursor: crosshair;
  touch-action: none;
  user-select: none;
}

.sheet > svg { position: absolute; inset: 0; width: 100%; height: 100%; pointer-events: none; will-change: transform }
.stroke { fill: none; stroke-linecap: round; stroke-linejoin: round }
.shape { stroke-width: 1; stroke-linejoin: round }
.cursor { fill: none; stroke: white; stroke-width: 1.5; filter: drop-shadow(0 0 1px black) }
.burst { fill: none; opacity: 0; transform-box: fill-box; transform-origin: center; animation: burst 450ms ease-out }
.margin rect { fill: none; stroke: rgb(255 255 255 / 0.45); stroke-dasharray: 4; vector-effect: non-scaling-stroke }
.margin rect + rect { stroke: rgb(0 0 0 / 0.4); stroke-dashoffset: 4 }
.ground { opacity: 0.35 }
.wet { opacity: 0; animation: dry 1.4s cubic-bezier(0.1, 0.7, 0.4, 1) }

/* A bubble doesn't overshoot as it inflates, since it would overlap its neighbors. */
.bubbles circle { transform-box: fill-box; transform-origin: center; animation: inflate 320ms ease-out backwards }

@keyframes inflate { from { transform: scale(0) } }
@keyframes burst { from { opacity: 1; stroke-width: 8 } to { transform: scale(1.3) } }
@keyframes dry { from { opacity: 0.9 } }

@media (prefers-reduced-motion: reduce) {
  .sheet * { animation: none }
}

.invitation {
  position: absolute;
  inset: 0;
  height: fit-content;
  width: fit-content;
  max-width: 80%;
  margin: auto;
  padding: 0.7rem 1.2rem;
  border-radius: 2rem;
  background: var(--card);
  text-align: center;
  pointer-events: none;
}

/* The panels */

.panel {
  display: grid;
  gap: 1.25rem;
  padding: 1rem;
  border: 1px solid var(--line);
  border-radius: 16px;
  background: var(--card);
}

.toolbox { grid-area: tools }
.tools { display: flex; flex-wrap: wrap; gap: 0.5rem }
.tools button { flex: 1 1 30%; flex-direction: column; gap: 0.25rem; height: auto; padding: 0.7rem 0 }
.tools svg { width: 1.4rem; height: 1.4rem }
.tools [aria-pressed="true"] { border-color: var(--strong); background: var(--strong); color: var(--card) }

.pots { display: grid; grid-template-columns: repeat(4, 1fr); gap: 0.65rem }
.pot { width: 100%; aspect-ratio: 1; min-height: 0; border-radius: 50%; box-shadow: inset 0 0 0 1px rgb(128 128 128 / 0.35) }
.pot[aria-pressed="true"] { box-shadow: 0 0 0 2px var(--card), 0 0 0 4.5px var(--strong) }

/* Under the sheet, the tools are one row, and so are the paints. */
@media (width <= 62rem) {
  .tools { flex-wrap: nowrap; gap: 0.25rem }
  .tools button { min-width: min-content; padding-inline: 0.15rem; font-size: 0.75rem }
  .pots { grid-template-columns: repeat(8, 1fr); gap: 0.5rem }
}

.slider > span { display: flex; justify-content: space-between; margin: 0; padding: 0 }
.slider b { font-variant-numeric: tabular-nums }
.slider input { width: 100%; margin: 0 }

.mixer { display: flex; justify-content: space-between; gap: 0.5rem }
.mixer label { display: flex; align-items: center; gap: 0.4rem; font-weight: 400; white-space: nowrap }
.mixer input { flex: none; width: 2rem; height: 2rem; min-height: 0; padding: 2px }

.schemes { display: grid; grid-template-columns: 1fr 1fr; gap: 0.6rem }
.schemes button { display: grid; grid-template-columns: 1fr; gap: 0.25rem; font-size: 0.8125rem; text-align: center }
.swatch { display: flex; justify-content: center; padding: 0.6rem 0; border-radius: 8px; box-shadow: 0 0 0 1px var(--line) }
.swatch i { width: 0.95rem; height: 0.95rem; border-radius: 50% }
[aria-pressed="true"] > .swatch { box-shadow: 0 0 0 2px var(--card), 0 0 0 4px var(--strong) }

.settings { grid-area: settings }
.settings section, .toolbox section { display: grid; gap: 0.5rem }
.settings p { margin: 0; font-size: 0.8125rem; line-height: 1.35; color: var(--quiet) }
.settings .count b { font-size: 2.25rem; line-height: 1; letter-spacing: -0.03em; color: var(--strong) }
.spare { min-height: 2lh }
.panel .segmented { display: flex; width: 100% }
.panel .segmented button { flex: 1; padding-inline: 0.4rem }
.panel h2 { margin: 0; font: 500 0.875rem var(--font-sans) }
.pictures { display: grid; grid-template-columns: 1fr 1fr; gap: 0.5rem }
.pictures button { padding-inline: 0.25rem }

.print { grid-area: print; gap: 0.6rem; margin-top: 0.75rem; padding-block: 0.75rem }
.size { display: flex; align-items: center; gap: 0.6rem; white-space: nowrap }
.size select { flex: 1; min-width: 0; margin: 0 }
.kept { margin: 0; color: var(--strong) }

/* This is as large as the text in its `data-for` would be, so nothing moves when that text comes. */
.held-space { display: grid; font-size: 0.8125rem; line-height: 1.35 }
.held-space::before { content: attr(data-for); visibility: hidden }
.held-space::before, .held-space > p { grid-area: 1 / 1 }

.help { max-width: min(32rem, 100vw - 1.5rem) }
.help h2 { margin: 0; outline: none; font: 800 1.1rem var(--font-heading) }
.help p { margin: 0.4rem 0 1rem; color: inherit }
.help .shortcuts { margin-bottom: 1rem }

/* What lies over the page

   There are three things: the budget's warning, the messages, and Stet's own notice that changes
   couldn't be saved. A phone has buttons everywhere but on the title and the sheet, so they go there.

                  A phone                   A phone, with the notice     Any other window
   The notice                               over the title               at the foot
   The warning    over the title            at the top of the sheet      at the foot, if it's narrow
   A message      at the top of the sheet   below the warning's place    at the foot, above the notice */

:root {
  --make-way: 0rem;                  /* This is how far the messages move for the notice. */
  --warning-foot: var(--title-row);  /* This is how far down a phone's window the warning ends. */

  &:has(#notices p) {
    --make-way: var(--banner);
    --warning-foot: calc(var(--two-row-header) + var(--banner));
  }
}

/* The coverage has its place under the count. */
.coverage {
  display: grid;
  gap: 0.2rem;
  margin: 0 -0.5rem -0.5rem;
  padding: 0.35rem 0.5rem;
  border-radius: var(--radius);

  /* This stands in for the gap that the tally has in a wide window. */
  @media (width <= 62rem) { margin-top: 0.5rem }

  /* On a phone, it's squeezed to fit the title's row. */
  @media (width <= 36rem) and (orientation: portrait) {
    gap: 0;
    margin-inline: -1rem;
    padding: 0.125rem 1rem;

    & p, & .held-space { line-height: 1.15 }
  }
}

/* This is the coverage with its warning. In a narrow window its place is often out of sight below,
   so it waits where the table says until you scroll down to there. */
.coverage.short {
  background: var(--caution);

  & p { color: var(--strong) }

  @media (width <= 62rem) {
    position: sticky;
    box-shadow: 0 2px 10px rgb(20 16 40 / 0.35);
  }

  @media (36rem < width <= 62rem), (width <= 36rem) and (orientation: landscape) {
    bottom: 0.5rem;
  }

  /* The animation puts it in its place as soon as that's in the window, in a browser that can tell. */
  @media (width <= 36rem) and (orientation: portrait) {
    bottom: calc(100% - var(--warning-foot));
    animation: in-place;
    animation-timeline: --count;
    animation-range: contain 0% cover 100%;
  }
}

@keyframes in-place { from, to { bottom: 0 } }

@media (width <= 62rem) {
  /* A sticky box can't leave its parent, which therefore reaches up, unseen, past the sheet. Neither
     takes a press. */
  .settings .tally { --reach: 100rem; display: block; margin-top: calc(-1 * var(--reach)); pointer-events: none }
  .tally::before { content: ""; display: block; height: var(--reach) }

  /* A control that takes the focus is scrolled clear of a warning at the foot. */
  html { scroll-padding-bottom: 5.5rem }
}

@media (width <= 36rem) and (orientation: portrait) {
  /* The warning's place is in the window once the count is, with 4rem to spare below it. */
  .tally { timeline-scope: --count }
  .count { view-timeline: --count; view-timeline-inset: 0 4rem }

  /* A control that takes the focus is scrolled clear of what's at the top. */
  html { scroll-padding-top: calc(2 * var(--banner)) }
}

/* These are the messages. On a phone they let presses through to the sheet, so they have no ×. */
.toasts {
  margin-bottom: var(--make-way);

  @media (width <= 36rem) and (orientation: portrait) {
    --toasts-inset: var(--two-row-header) 0 auto;
    width: auto;
    margin: var(--make-way) 1.25rem 0;
    pointer-events: none;

    & .toast { width: fit-content; margin-inline: auto; padding: 0.4rem 0.75rem; font-size: 0.875rem; pointer-events: none }
    & .toast-dismiss { display: none }
  }
}

/* The notice has a button that has to take presses, so on a phone it can't lie over the sheet. */
#notices {
  @media (width <= 36rem) and (orientation: portrait) {
    inset: 0 0 auto;
    align-content: center;
    width: auto;
    max-width: none;
    height: var(--title-row);
    border-radius: 0;
    font-size: 0.875rem;
    line-height: 1.25;

    & > * { margin: 0; justify-content: space-between }
  }
}

/* Printing and contrast themes */

/* These show the poster's colors as backgrounds, which a printout would leave out. */
.sheet, .pot, .swatch, .mixer input { print-color-adjust: exact }

/* In a contrast theme, the poster's colors are kept, and the lines round them take the theme's. */
@media (forced-colors: active) {
  :root { --card: Canvas; --line: CanvasText; --strong: CanvasText }
  .sheet, .pot, .swatch { forced-color-adjust: none; outline-color: Highlight }
  .invitation { forced-color-adjust: auto }
  .sheet { box-shadow: 0 0 0 2px var(--line) }
  .pot { border-color: var(--line) }
  .coverage.short, #notices { outline: 1px solid; outline-offset: -1px }
}
