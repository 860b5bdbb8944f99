@import "stet/look";

@palette { color: #f2b33d; gray: cool }

:root {
  --ground: #141d27;
  --raised: #1b2734;
  --rule: #2c3c4d;
  --ink: #f3ead6;
  --faint: #9fb0c0; /* The pictures and the lamp have this as colors.faint. */
  --font-heading: "Iowan Old Style", "Palatino Linotype", Palatino, Georgia, serif;
}

body { background: var(--ground) }
main { --background: var(--ground); --card: var(--raised); --popover: var(--raised); --border: var(--rule); --muted-foreground: var(--faint); color: var(--ink); background: var(--ground) }

/* Every window has one of four layouts. The wide one comes first, and each of the others changes it.

                       under 30rem wide   30 to 36rem     36 to 60rem   60rem and up
   32rem high and up   upright phone      upright phone   tablet        wide
   under 32rem high    upright phone      sideways        sideways      sideways

   The data tables come last, and go by the width alone. */

/* The dock and its controls fill the window. */
.screen {
  position: relative;
  display: grid;
  grid-template: minmax(16rem, 1fr) auto / minmax(0, 1fr);
  min-height: 100dvh;
}

/* A canvas's own size follows its box, so it mustn't also set that box. */
.stage { position: relative }
canvas { position: absolute; inset: 0; width: 100%; height: 100% }

.screen > header {
  position: absolute;
  z-index: 1;
  inset: 0 0 auto;
  display: flex;
  align-items: center;
  justify-content: space-between;
  gap: 0.5rem;
  padding: 0.9rem 1.5rem;
}

h1 { margin: 0; font-size: 1.6rem; color: #fff; text-shadow: 0 1px 10px #0005 }

/* The buttons are wider for a finger, and give that up where there's no room. */
.tools { display: flex; align-items: center; min-width: 0; max-width: 100%; padding: 0.15rem; border-radius: 2rem; background: #0b1722a6 }
.tools button { flex: 0 1 auto; min-width: 0; border-radius: 50%; color: #fff }
.ship-number { flex: none; min-width: 3.6rem; text-align: center; font-weight: 600; white-space: nowrap }

/* A finger that's held on these mustn't select anything, or start to scroll. */
canvas, .lever {
  touch-action: none;
  user-select: none;
  -webkit-user-select: none;
  -webkit-touch-callout: none;
}

.panel {
  display: grid;
  grid-template-columns: minmax(17rem, 1fr) minmax(0, 2fr) minmax(17rem, 1fr);
  grid-template-areas: "particulars sight controls";
  gap: 1.75rem;
  width: min(100%, 100rem);
  min-height: 15.5rem;
  margin-inline: auto;
  padding: 0.5rem 1.5rem 1.25rem;
}

.panel p { margin: 0 }
.panel h2 { margin: 0; font-size: 1.65rem; line-height: 1.15 }
.panel hgroup p { margin-top: 0.2rem; color: var(--faint) }

.particulars, .controls { display: flex; flex-direction: column; justify-content: space-between; gap: 0.7rem }
.particulars { grid-area: particulars }
.controls { grid-area: controls }
.controls [role="status"] { min-height: 3em }

.gauges { display: grid; grid-template-columns: 1fr 1fr; gap: 0.6rem 1rem; margin: 0 }
.gauges div { padding-top: 0.45rem; border-top: 1px solid var(--rule) }
.gauges dt { font-size: 0.8rem; color: var(--faint) }
.gauges dd { margin: 0; font-size: 1.1rem; font-weight: 600; font-variant-numeric: tabular-nums; white-space: nowrap }

.levers { display: flex; flex: 1; gap: 0.5rem; margin-bottom: 0.25rem }

.lever {
  display: flex;
  flex-direction: column;
  gap: 0.1rem;
  height: auto;
  min-height: 4.5rem;
  padding: 0;
  border: 0;
  border-radius: 1rem;
  box-shadow: 0 6px 0 var(--edge);
  transition: translate 60ms, box-shadow 60ms;
}

.lever small { color: inherit }
.lever[aria-pressed="true"] { translate: 0 5px; background: var(--pressed); box-shadow: 0 1px 0 var(--edge) }

.pump { --edge: #9a6512; --pressed: #e59a1c; flex: 1; container-type: inline-size; color: #2a1c04; background: linear-gradient(#ffd166, #f0a929) }
.pump strong { font-size: min(1.5rem, 13cqi) }

.valve { --edge: #0c2f45; --pressed: #1c6f96; flex: 0 0 6.75rem; white-space: normal; color: #e4fbfb; background: #17506f }
.valve strong { font-size: 0.9rem }
.valve small { font-size: 0.72rem; font-variant-numeric: tabular-nums }

/* It keeps room for the longest that it says, so that the buttons don't move under a finger. */
.advice { display: flex; align-items: center; gap: 0.5rem; min-height: 3lh; font-size: 0.9rem; line-height: 1.125rem; color: var(--faint) }
.advice::before { content: ""; flex: none; width: 0.7rem; height: 0.7rem; border-radius: 50%; background: currentColor; box-shadow: 0 0 8px currentColor }

.sight { grid-area: sight; display: grid; grid-template-rows: minmax(9rem, 1fr) auto; gap: 0.5rem; margin: 0 }
.sight > div { position: relative; overflow: hidden }

/* Its round corners are painted over it, since a corner that was cut off would take no finger. */
.sight > div::after { content: ""; position: absolute; inset: 0; border: 1px solid var(--rule); border-radius: 0.75rem; box-shadow: 0 0 0 1rem var(--ground); pointer-events: none }

.legend { display: flex; flex-wrap: wrap; justify-content: center; gap: 0.1rem 1rem; font-size: 0.8rem; color: var(--faint) }
.legend i { display: inline-block; width: 0.65rem; height: 0.65rem; margin-right: 0.35rem; border-radius: 2px }

.gauges .whole-row { grid-column: 1 / -1 }

.verdict { display: grid; gap: 0.35rem; outline: none }
.verdict h2 { font-size: 1.45rem }
.stars { display: inline-flex; gap: 0.15em; color: #4a5c6f }
.stars .earned { color: #ffd166 }
.stars .earned svg { fill: currentColor }
.award { display: flex; flex-wrap: wrap; align-items: center; gap: 0.15rem 0.5rem }
.flooded { color: #e4fbfb; background: #17506f }
.verdict .stars svg { width: 1.8rem; height: 1.8rem }

.choices { display: flex; gap: 0.6rem }
.choices button { flex: 1; min-height: 2.9rem; font-size: 1rem }

.choices button:not(.primary), dialog footer button:not(.primary) { background: var(--rule) }

.report { width: min(100%, 46rem); margin-inline: auto; padding: 2rem 1rem 3rem }
.report h2 { margin: 0; font-size: 1.45rem }
.report > p { margin: 0.3rem 0 1rem; color: var(--faint) }
.report :is(th, td), .report table, .report tr { background: var(--ground) }
.report .state { font-weight: 600 }
.clear-blocks span { white-space: nowrap }

.best { display: flex; align-items: center; gap: 0.4rem }

dialog.reading { width: min(36rem, 100% - 2rem); max-width: none; color: var(--ink); background: var(--raised); --background: var(--raised) }
dialog.reading h2 { outline: none }
dialog.reading li + li { margin-top: 0.5rem }
dialog.reading :is(strong, .damage) { color: #ffd166 }

@media (hover: none) { .keyboard-only { display: none } }

/* Tablet. The sight has a row of its own. */
@media (36rem <= width < 60rem) and (height >= 32rem) {
  .panel { grid-template: "sight sight" var(--sight-row, 13rem) "particulars controls" auto / 1fr 1fr; gap: 1rem 1.5rem }
  .sight { grid-template-rows: minmax(4rem, 1fr) auto }

  /* The two pictures give up height for as long as the buttons need it. */
  .screen:has(.levers) { --sight-row: clamp(6.5rem, 100dvh - 30rem, 13rem); grid-template-rows: minmax(min(16rem, 36dvh), 1fr) auto }
}

/* Upright phone. All that's needed to play fits on the screen, and the gauges come last. */
@media (width < 30rem), (width < 36rem) and (height >= 32rem) {
  .screen { grid-template-rows: minmax(18rem, 1fr) auto }
  .screen > header { flex-direction: column; gap: 0.25rem; padding: 0.4rem }
  h1 { font-size: 1.15rem }

  .panel { grid-template: "name" auto "sight" auto "controls" auto "gauges" auto / minmax(0, 1fr); gap: 0.6rem; padding: 0 1rem 1rem }
  .particulars { display: contents }
  .panel hgroup { grid-area: name; position: relative }
  .panel hgroup h2 { font-size: 1.2rem }
  .panel .best { position: absolute; top: 0; right: 0; margin: 0 }
  .gauges { grid-area: gauges }
  .lever { min-height: 4rem }
  .controls { gap: 0.4rem }
  .controls [role="status"] { order: 1; min-height: 0; margin-top: 0.4rem }
  .advice { order: -1; font-size: 0.85rem }
  .legend { gap: 0.1rem 0.6rem; font-size: 0.7rem }

  /* The two pictures give up height for as long as the buttons need it. */
  .screen:has(.levers) { grid-template-rows: minmax(clamp(14rem, 100dvh - 24.5rem, 18rem), 1fr) auto }
  .screen:has(.levers) .sight { grid-template-rows: clamp(5.5rem, 100dvh - 29.5rem, 9rem) auto }
}

/* Sideways. The sight and the pump go beside the dock, and the gauges under it. */
@media (height < 32rem) and (width >= 30rem) {
  .screen { --side: min(19rem, 52vw); grid-template: "stage sight" 1fr "stage controls" auto "particulars controls" auto / minmax(0, 1fr) var(--side) }
  .screen > header { right: var(--side); align-items: start; padding: 0.5rem }
  h1 { font-size: 1.1rem }
  .stage { grid-area: stage }

  .panel { display: contents }
  .particulars { gap: 0.25rem; padding: 0.25rem 0 0.5rem 0.75rem }
  .panel hgroup { display: flex; flex-wrap: wrap; align-items: baseline; gap: 0 0.6rem }
  .panel hgroup h2 { font-size: 1.1rem }
  .panel hgroup p { margin: 0; font-size: 0.75rem }
  .gauges { gap: 0.2rem 0.6rem }
  .gauges div { display: flex; flex-wrap: wrap; align-items: baseline; justify-content: space-between; padding-top: 0.15rem }
  .gauges dt { font-size: 0.7rem }
  .gauges dd { font-size: 0.85rem }

  .sight { grid-template-rows: minmax(4rem, 1fr) auto; padding: 0.5rem 0.75rem 0 }
  .controls { gap: 0.4rem; padding: 0.5rem 0.75rem }
  .controls [role="status"], .advice { font-size: 0.85rem }
  .verdict h2 { font-size: 1.1rem }
  .verdict p { font-size: 0.85rem }
  .legend { gap: 0 0.6rem; font-size: 0.7rem }

  /* If it's narrow, the title leaves its room to the toolbar, and is only read aloud. */
  @media (width < 45rem) {
    .screen > header { justify-content: center }
    h1 { position: absolute; width: 1px; height: 1px; overflow: hidden; clip-path: inset(50%) }
  }

  /* If it's wide, the gauges fit in one row. */
  @media (width >= 48rem) {
    .gauges div { display: block }
    .gauges { grid-template-columns: repeat(4, 1fr) }
    .gauges .whole-row { grid-column: span 2 }
  }

  /* If it's very low, the buttons and the verdict shrink to stay in view. */
  @media (height < 22.5rem) {
    .lever { min-height: 3.25rem }
    .verdict .stars svg { width: 1.2rem; height: 1.2rem }
    .verdict p { font-size: 0.75rem }
  }
}

/* Data tables. Each column is given a set width, which would push the last ones off the screen. */
@media (width < 48rem) {
  main table { table-layout: auto; width: 100% !important; min-width: 0 !important }
  main :is(col, th) { width: auto !important }
}

/* On a phone, the cells are smaller too. */
@media (width < 36rem) {
  main :is(th, td) { padding-inline: 0.3rem !important; font-size: 0.8rem }
}

/* On the narrowest, the table of blocks needs its cells to wrap for all five columns to show. */
@media (width < 24rem) {
  .report { padding-inline: 0.7rem }
  .report :is(th, td) { padding-inline: 0.2rem !important; font-size: 0.75rem; white-space: normal }
}
