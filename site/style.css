@import "stet/look";

@palette { color: #1f4fc0 }

:root {
  --font-heading: "Iowan Old Style", "Palatino Linotype", Palatino, Georgia, serif;
  --cream: #fdf6e3;
  --ink: #362b25;
}

main {
  display: grid;
  grid-template: auto minmax(0, 1fr) / minmax(0, 1fr);
  height: 100dvh;
  color: var(--ink);
  background: var(--cream);
}

main > header { display: flex; gap: 4px; align-items: center; height: 48px; padding: 0 8px 0 16px; }
h1 { margin: 0; font-size: 1.3rem; white-space: nowrap; }

.stage { position: relative; overflow: hidden; user-select: none; -webkit-user-select: none; }
.stage > canvas { position: absolute; width: 100%; height: 100%; touch-action: none; cursor: crosshair; }
.stage > .can-grab { cursor: grab; }
.stage > .grabbing { cursor: grabbing; }

.setter {
  position: absolute;
  translate: -50% 0;
  display: flex;
  gap: 0.45em;
  align-items: baseline;
  min-height: 0;
  padding: 0.35em 0.65em 0.6em;
  overflow: hidden;
  line-height: 1.3;
  white-space: nowrap;
  font-variant-numeric: tabular-nums;
  color: var(--ink);
  background: var(--cream);
  border-radius: 0.6em;
  box-shadow: 0 2px 5px rgb(70 40 10 / 0.3);
}
.setter .wish { flex: 1; min-width: 0; overflow: hidden; text-align: start; font-weight: 600; }
.setter .time { font-weight: 700; }
.setter .wetness { position: absolute; inset: auto auto 0 0; height: 0.3em; background: #6f7f8c; }
.setter.hurry .time { color: #c22a17; }
.setter.hurry .wetness { background: #e2462f; }
.setter.hard { background: #e6d8bb; box-shadow: none; }

@media (prefers-reduced-motion: no-preference) {
  .setter.hurry { animation: fret 0.5s infinite alternate; }
}
@keyframes fret { to { background: #ffd3c2; } }
