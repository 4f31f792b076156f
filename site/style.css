@import "stet/look";

@palette { color: #1f4fc0 }

:root {
  --font-heading: "Iowan Old Style", "Palatino Linotype", Palatino, Georgia, serif;
  --cream: #fdf6e3;
  --ink: #362b25;
}

main {
  display: grid;
  grid-template: 46px minmax(0, 1fr) 50px / minmax(0, 1fr);
  height: 100dvh;
  color: var(--ink);
  background: var(--cream);
}

main > header, main > footer { display: flex; gap: 4px 8px; align-items: center; padding: 0 8px 0 16px; }
:where(main) button:not(.primary, .danger, .ghost, .plain, .segmented > *), .segmented { background: #eee0c0; }
:where(main) button:not(.primary, .danger, .plain, .segmented > *):hover { background: #e4d2aa; }
.ghost[aria-pressed] { color: inherit; background: none; }
h1 { margin: 0; font-size: 1.3rem; white-space: nowrap; }
.stretch { margin: 2px auto 0 8px; white-space: nowrap; color: #74624f; }
.coach { flex: 1; margin: 0; font-size: 1.05rem; font-weight: 500; line-height: 1.15; }

/* The buttons are at the foot of the window and in the header, so a notice goes between them. */
.toasts { --toasts-inset: 54px 1rem auto auto; }

.help { width: min(52rem, 100% - 2rem); max-width: none; background: var(--cream); }
.help h2 { font: 700 1.6rem var(--font-heading); }
.help ol { display: grid; gap: 1rem; font-size: 1.05rem; align-content: start; margin: 0; padding-inline-start: 1.3rem; }
.help .columns { margin-top: 1rem; }

@media (max-width: 640px) {
  main { grid-template-rows: 44px minmax(0, 1fr) 88px; }
  main > header { gap: 0; padding: 0 2px 0 10px; }
  main > header > button { padding-inline: 8px; }
  main > footer { flex-wrap: wrap; justify-content: center; align-content: center; padding: 0 10px; }
  h1 { font-size: 1rem; }
  .stretch { font-size: 0.7rem; line-height: 1.1; white-space: normal; }
  .coach { flex-basis: 100%; height: 2.3em; align-content: center; font-size: 0.9rem; text-align: center; }
}

.stage { position: relative; overflow: hidden; user-select: none; -webkit-user-select: none; }
.stage > canvas { position: absolute; width: 100%; height: 100%; touch-action: none; cursor: crosshair; }
.stage > .can-grab { cursor: grab; }
.stage > .grabbing { cursor: grabbing; }

.setter {
  position: absolute;
  translate: -50% 0;
  display: flex;
  gap: 0.45em;
  align-items: baseline;
  min-height: 0;
  padding: 0.35em 0.65em 0.6em;
  overflow: hidden;
  line-height: 1.3;
  white-space: nowrap;
  font-variant-numeric: tabular-nums;
  color: var(--ink);
  background: var(--cream);
  border-radius: 0.6em;
  box-shadow: 0 2px 5px rgb(70 40 10 / 0.3);
}
.setter .wish { flex: 1; min-width: 0; overflow: hidden; text-align: start; font-weight: 600; filter: brightness(0.8); }
.setter .key { padding: 0 0.35em; font-size: 0.85em; border: 1px solid #b99f78; border-radius: 0.3em; }
.setter.cramped { gap: 0.3em; padding-inline: 0.4em; letter-spacing: -0.02em; }
.setter.cramped .key { display: none; }
.setter .time { font-weight: 700; }
.setter .wetness { position: absolute; inset: auto auto 0 0; height: 0.3em; background: #6f7f8c; }
.setter.hurry .time { color: #c22a17; }
.setter.hurry .wetness { background: #e2462f; }
.setter.hard { background: #e6d8bb; box-shadow: none; }

@media (prefers-reduced-motion: no-preference) {
  .setter.hurry { animation: fret 0.5s infinite alternate; }
}
@keyframes fret { to { background: #ffd3c2; } }

.gallery { grid-row: 1 / -1; display: flex; flex-direction: column; overflow-y: auto; }
.promenade { display: contents; }
.close-up { flex: 1; min-height: 200px; position: relative; background: #e3c491; }
.close-up > div { position: absolute; inset: 0; }

/* The slider lies over the small picture, and its thumb frames the part that's in view. */
.overview { position: relative; width: min(46rem, 100% - 24px); margin: 14px auto 0; }
.overview canvas { display: block; width: 100%; aspect-ratio: 3800 / 470; border-radius: 8px; }
.overview input { position: absolute; inset: 0; width: 100%; height: 100%; margin: 0; padding: 0; appearance: none; background: none; cursor: ew-resize; }
.overview input::-webkit-slider-container, .overview input::-webkit-slider-runnable-track { height: 100%; background: none; }
.overview input::-moz-range-track { background: none; }
.overview input::-webkit-slider-thumb { appearance: none; width: var(--seen); height: 100%; margin: 0; background: none; box-shadow: none; border: 3px solid var(--ink); border-radius: 8px; }
.overview input::-moz-range-thumb { box-sizing: border-box; width: var(--seen); height: 100%; background: none; box-shadow: none; border: 3px solid var(--ink); border-radius: 8px; }

.plaque { display: flex; flex-wrap: wrap; gap: 14px 40px; align-items: center; justify-content: space-between; padding: 16px clamp(16px, 4vw, 56px) 22px; }
.plaque h1 { font-size: clamp(1.6rem, 2.6vw, 2.2rem); }
.plaque p, .plaque dt { margin: 0; font-size: 0.85rem; color: #74624f; }
.plaque dl { display: flex; gap: 28px; margin: 0; }
.plaque dl > div { display: block; }
.plaque dd { margin: 0; font: 700 1.8rem var(--font-heading); }

/* These keep to the corner, so that they stay under the pointer as the verdict changes. */
.controls { display: grid; gap: 8px; margin-inline-start: auto; }
.pager { flex-wrap: nowrap; justify-content: space-between; white-space: nowrap; font-variant-numeric: tabular-nums; }

@media (max-width: 640px), (max-height: 500px) {
  .plaque { gap: 10px 24px; padding: 12px 16px; }
  .plaque h1 { font-size: 1.3rem; white-space: normal; }
  .plaque dl { gap: 12px; }
  .plaque dt { font-size: 0.75rem; }
  .plaque dd { font-size: 1.3rem; }
  .controls { width: 100%; }
  .controls button { padding-inline: 9px; font-size: 0.9rem; }
  .controls > :not(.pager) > button { flex: auto; }
}

/* A phone on its side has no room below the picture, so the plaque goes beside it. */
@media (max-height: 500px) and (orientation: landscape) {
  .gallery { display: grid; grid-template: minmax(0, 1fr) auto / minmax(0, 1fr) clamp(19rem, 55%, 23.5rem); }
  .close-up { min-height: 0; }
  .overview { margin-block: 8px; }
  .plaque { grid-area: 1 / 2 / -1; align-content: safe center; }
}
