@import "stet/look";

@palette { color: #1f4fc0 }

:root {
  --font-heading: "Iowan Old Style", "Palatino Linotype", Palatino, Georgia, serif;
  --cream: #fdf6e3;
  --ink: #362b25;
}

main {
  display: grid;
  grid-template: auto minmax(0, 1fr) / minmax(0, 1fr);
  height: 100dvh;
  color: var(--ink);
  background: var(--cream);
}

main > header { display: flex; gap: 4px; align-items: center; height: 48px; padding: 0 8px 0 16px; }
h1 { margin: 0; font-size: 1.3rem; white-space: nowrap; }

.stage { position: relative; overflow: hidden; user-select: none; -webkit-user-select: none; }
.stage > canvas { position: absolute; width: 100%; height: 100%; touch-action: none; }
