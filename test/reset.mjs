#!/usr/bin/env node
// Real graphics resets, in a small window. slow/reset.mjs plays a whole serpent through them.
import { deepEqual } from "node:assert/strict";
import { looks, resetGraphics, watchCanvases } from "./lib/canvases.mjs";
import { test } from "./lib/chromium.mjs";
import { pass, setShards, times, windUpClock } from "./lib/player.mjs";

const options = { width: 480, height: 340, pixelRatio: 1.5, setUps: [windUpClock, watchCanvases] };

await test("after each reset, the bench is drawn as before and the clocks go on", async browser => {
  const tab = await browser.open(options);
  await setShards(tab, 3);
  for (const time of ["1:28", "1:27"]) {
    const before = await looks(tab);
    await resetGraphics(browser, tab);
    deepEqual(await looks(tab), before);
    await pass(tab, 1);
    deepEqual((await times(tab))[0], time);
  }
}, { hasGpu: true });
