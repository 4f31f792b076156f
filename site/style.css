@import "stet/look";

@palette { color: #1f4fc0 }

:root {
  --font-heading: "Iowan Old Style", "Palatino Linotype", Palatino, Georgia, serif;
  --cream: #fdf6e3;
  --ink: #362b25;
}

main {
  --header-height: 46px;
  --footer-height: 50px;
  display: grid;
  grid-template: var(--header-height) minmax(0, 1fr) var(--footer-height) / minmax(0, 1fr);
  height: 100dvh;
  color: var(--ink);
  background: var(--cream);
}

:where(main) button:not(.primary, .danger, .ghost, .plain, .segmented > *), .segmented { background: #eee0c0; }
:where(main) button:not(.primary, .danger, .plain, .segmented > *):hover { background: #e4d2aa; }
.ghost[aria-pressed] { color: inherit; background: none; }

/* The header and the footer. A width that's given both in pixels and in rems is whichever is wider,
   so a larger font gets the narrow layouts sooner, and a smaller one no later. */
main > header, main > footer { display: flex; gap: 4px 8px; align-items: center; padding: 0 8px 0 16px; }
h1 { margin: 0; font-size: 1.3rem; white-space: nowrap; }
.stretch { margin: 2px auto 0 8px; white-space: nowrap; color: #74624f; }
.coach { flex: 1; margin: 0; font-size: 1.05rem; font-weight: 500; line-height: 1.15; }

/* The buttons are at the foot of the window and in the header, so a notice goes between them. */
.toasts { --toasts-inset: 54px 1rem auto auto; }

/* The footer's three buttons have to fit a small phone, and leave room for the advice. */
@media (max-width: 900px), (max-width: 56.25rem) {
  main > footer svg { display: none; }
  main > footer > button { padding-inline: 8px; }
}

@media (max-width: 900px) {
  main > footer > button { font-size: 0.875rem; }
  .coach { font-size: 0.9rem; }
}

/* There isn't room for all four buttons' names. */
@media (max-width: 800px), (max-width: 50rem) {
  main > header .wide-only { display: none; }
}

/* The advice gets a row of its own. */
@media (max-width: 640px), (max-width: 34rem) {
  main { --header-height: 44px; --footer-height: 88px; }
  main > header { gap: 0; padding: 0 2px 0 10px; }
  main > header > button { padding-inline: 8px; }
  main > footer { flex-wrap: wrap; justify-content: center; align-content: center; padding: 0 10px; }
  h1 { font-size: 1rem; line-height: 1; white-space: normal; }
  .stretch { flex-shrink: 9; min-width: min-content; font-size: 0.7rem; line-height: 1.1; white-space: normal; }
  .coach { flex-basis: 100%; height: 2.3em; align-content: center; text-align: center; }
}

/* This holds when the browser's font is above the usual 16px, which makes the sum negative. The bars
   then go by the font. They have room for the longest advice, so that the bench doesn't jump. */
@media (min-width: calc((16.1px - 1rem) * 1000000)) {
  main { --header-height: 2.875rem; --footer-height: 3.125rem; }
  .toasts { --toasts-inset: 3.375rem 1rem auto auto; }

  @media (max-width: 56.25rem) {
    main { --footer-height: 3.75rem; }
    main > footer .segmented > button { padding-inline: 8px; }
  }

  @media (max-width: 640px), (max-width: 34rem) {
    main { --footer-height: 6.5rem; }
    main > header > button { width: auto; min-width: 0; }
    .coach { height: 3.45em; }

    /* If the three don't fit across, their names take two lines. */
    main > footer > button { flex: 1 1 0; max-width: max-content; line-height: 1; white-space: normal; }
  }

  @media (max-width: 18rem) {
    main { --footer-height: 7.5rem; }
    .coach { height: 4.6em; }
  }
}

.help { width: min(52rem, 100% - 2rem); max-width: none; background: var(--cream); }
.help h2 { font: 700 1.6rem var(--font-heading); }
.help ol { display: grid; gap: 1rem; font-size: 1.05rem; align-content: start; margin: 0; padding-inline-start: 1.3rem; }
.help .columns { margin-top: 1rem; }

.board { width: min(64rem, 100% - 1rem); max-width: none; max-height: calc(100dvh - 1rem); background: var(--cream); }
.board h2 { margin: 0; font: 700 1.6rem var(--font-heading); }
.board > * { margin-block: 0 var(--board-gap, 16px); }

/* The tabs are the serpent's patches, so they touch, and leave room for its head and its tail. */
.board [role=tablist] { display: grid; grid-template-columns: repeat(12, minmax(0, 1fr)); gap: 0; padding: 4px 9% 4px 6.4%; overflow: visible; border: none; box-shadow: none; }
.board [role=tab] { display: grid; gap: 0; justify-content: stretch; height: auto; min-width: 0; margin: 0; padding: 0; border: none; border-radius: 8px; box-shadow: none; background: none; color: inherit; }
.board [role=tab] > span { display: flex; gap: 2px; justify-content: center; align-items: center; font-size: 0.85rem; }
.board [role=tab][aria-selected=true] { background: #eee0c0; box-shadow: 0 0 0 2px var(--ink); font-weight: 700; z-index: 1; }
.board .sketch { width: 100%; height: auto; overflow: visible; pointer-events: none; }
.sketch .rim { fill: none; stroke: var(--cream); stroke-width: 3; }

.board [role=tabpanel] { display: grid; gap: 8px; padding: 0; }
.board p { margin: 0; font-weight: 600; }
.board fieldset { display: flex; align-items: center; gap: 8px; min-width: 0; margin: 0; padding: 0; border: none; }
.board > fieldset { border-top: 1px solid #d9c7a0; padding-top: var(--board-gap, 16px); }
.board legend { float: left; flex: none; width: 7.5rem; margin: 0; padding: 0; font-size: 0.9rem; color: #74624f; }
.choices { flex: 1; display: grid; grid-auto-flow: column; grid-auto-columns: 1fr; gap: 6px; }
.choices button { gap: 6px; padding-inline: 4px; }
.choices [aria-pressed=true] { color: var(--ink); box-shadow: inset 0 0 0 2px var(--ink); }
.swatch { flex: none; width: 1.1em; height: 1.1em; border-radius: 50%; }

@media (max-width: 720px), (max-height: 500px) {
  .board { padding: 10px 12px; }
  .board h2 { font-size: 1.2rem; }
  .board button { font-size: 0.875rem; }
}

@media (max-width: 640px) {
  .choices button { gap: 4px; font-size: 0.75rem; }
}

/* A phone that's upright gets a row for each stretch, so that a finger can pick out a patch. */
@media (max-width: 720px) and (orientation: portrait) {
  .board { --board-gap: 8px; }
  .board [role=tablist] { grid-template-columns: repeat(4, minmax(0, 1fr)); padding-inline: 13% 20%; }
  .board fieldset { display: block; }
  .board legend { width: 100%; margin-bottom: 2px; }
  .choices { clear: both; gap: 4px; }
  .choices button { flex-direction: column; gap: 2px; padding: 4px 0; }
}

@media (max-height: 700px) and (max-width: 720px) and (orientation: portrait) {
  .board { --board-gap: 4px; }
  .board [role=tablist] { grid-template-columns: repeat(6, minmax(0, 1fr)); padding-inline: 11% 15%; }
  .board [role=tabpanel] { gap: 4px; }
}

@media (max-height: 500px) and (orientation: landscape) {
  .board { --board-gap: 4px; padding-block: 6px; }
  .board [role=tabpanel] { gap: 4px; }
  .board legend { width: 5.2rem; font-size: 0.8rem; line-height: 1; }
  .board button:not([role=tab]) { min-height: 0; height: clamp(28px, 20dvh - 36px, 44px); padding-block: 0; }
}

.stage { position: relative; overflow: hidden; user-select: none; -webkit-user-select: none; }
.stage > canvas { position: absolute; width: 100%; height: 100%; touch-action: none; cursor: crosshair; }
.stage > .can-grab { cursor: grab; }
.stage > .grabbing { cursor: grabbing; }

.setter {
  position: absolute;
  translate: -50% 0;
  display: flex;
  gap: 0.45em;
  align-items: baseline;
  min-height: 0;
  padding: 0.35em 0.65em 0.6em;
  overflow: hidden;
  line-height: 1.3;
  white-space: nowrap;
  font-variant-numeric: tabular-nums;
  color: var(--ink);
  background: var(--cream);
  border-radius: 0.6em;
  box-shadow: 0 2px 5px rgb(70 40 10 / 0.3);
}
.setter .wish { flex: 1; min-width: 0; overflow: hidden; text-align: start; font-weight: 600; filter: brightness(0.8); }
.setter .key { padding: 0 0.35em; font-size: 0.85em; border: 1px solid #b99f78; border-radius: 0.3em; }
.setter.cramped { gap: 0.3em; padding-inline: 0.4em; letter-spacing: -0.02em; }
.setter.cramped .key { display: none; }
.setter .time { font-weight: 700; }
.setter .wetness { position: absolute; inset: auto auto 0 0; height: 0.3em; background: #6f7f8c; }
.setter.hurry .time { color: #c22a17; }
.setter.hurry .wetness { background: #e2462f; }
.setter.hard { background: #e6d8bb; box-shadow: none; }

@media (prefers-reduced-motion: no-preference) {
  .setter.hurry { animation: fret 0.5s infinite alternate; }
}
@keyframes fret { to { background: #ffd3c2; } }

.gallery { grid-row: 1 / -1; display: flex; flex-direction: column; overflow-y: auto; }
.promenade { display: contents; }
.close-up { flex: 1; min-height: 200px; position: relative; background: #e3c491; }
.close-up > div { position: absolute; inset: 0; }

/* The slider lies over the small picture, and its thumb frames the part that's in view. */
.overview { position: relative; width: min(46rem, 100% - 24px); margin: 14px auto 0; }
.overview canvas { display: block; width: 100%; aspect-ratio: 3800 / 470; border-radius: 8px; }
.overview input { position: absolute; inset: 0; width: 100%; height: 100%; margin: 0; padding: 0; appearance: none; background: none; cursor: ew-resize; }
.overview input::-webkit-slider-container, .overview input::-webkit-slider-runnable-track { height: 100%; background: none; }
.overview input::-moz-range-track { background: none; }
.overview input::-webkit-slider-thumb { appearance: none; width: var(--seen); height: 100%; margin: 0; background: none; box-shadow: none; border: 3px solid var(--ink); border-radius: 8px; }
.overview input::-moz-range-thumb { box-sizing: border-box; width: var(--seen); height: 100%; background: none; box-shadow: none; border: 3px solid var(--ink); border-radius: 8px; }

.plaque { display: flex; flex-wrap: wrap; gap: 14px 40px; align-items: center; justify-content: space-between; padding: 16px clamp(16px, 4vw, 56px) 22px; }
.plaque h1 { font-size: clamp(1.6rem, 2.6vw, 2.2rem); }
.plaque p, .plaque dt { margin: 0; font-size: 0.85rem; color: #74624f; }
.plaque dl { display: flex; gap: 28px; margin: 0; }
.plaque dl > div { display: block; }
.plaque dd { margin: 0; font: 700 1.8rem var(--font-heading); }

/* These keep to the corner, so that they stay under the pointer as the verdict changes. */
.controls { display: grid; gap: 8px; margin-inline-start: auto; }
.pager { flex-wrap: nowrap; justify-content: space-between; white-space: nowrap; font-variant-numeric: tabular-nums; }

@media (max-width: 640px), (max-height: 500px) {
  .plaque { gap: 10px 24px; padding: 12px 16px; }
  .plaque h1 { font-size: 1.3rem; white-space: normal; }
  .plaque dl { gap: 12px; }
  .plaque dt { font-size: 0.75rem; }
  .plaque dd { font-size: 1.3rem; }
  .controls { width: 100%; }
  .controls button { padding-inline: 9px; font-size: 0.9rem; }
  .controls > :not(.pager) > button { flex: auto; }
}

/* A phone on its side has no room below the picture, so the plaque goes beside it. */
@media (max-height: 500px) and (orientation: landscape) {
  .gallery { display: grid; grid-template: minmax(0, 1fr) auto / minmax(0, 1fr) clamp(19rem, 55%, 23.5rem); }
  .close-up { min-height: 0; }
  .overview { margin-block: 8px; }
  .plaque { grid-area: 1 / 2 / -1; align-content: safe center; }
}
