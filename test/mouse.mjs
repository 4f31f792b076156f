#!/usr/bin/env node
// A page test can only drag with the left button, so this drags in Chromium.
import { deepEqual } from "node:assert/strict";
import { test } from "./lib/chromium.mjs";
import { pass, times, windUpClock } from "./lib/player.mjs";

async function strokeAcrossTarp(tab, button) {
  for (const [type, x] of [["mousePressed", 200], ["mouseMoved", 700], ["mouseMoved", 1260], ["mouseReleased", 1260]]) {
    await tab.send("Input.dispatchMouseEvent", { type, x, y: 590, button, clickCount: 1 });
  }

  await pass(tab, 2);
}

await test("a stroke with the right button breaks nothing, and one with the left starts the clocks", async browser => {
  const tab = await browser.open({ width: 1280, height: 800, setUps: [windUpClock] });
  await pass(tab, 2);
  await strokeAcrossTarp(tab, "right");
  deepEqual(await times(tab), ["1:30", "1:50", "2:10", "2:30"]);
  deepEqual(await tab.texts("footer button"), ["Unhurried", "Steady", "Frantic"]);
  await strokeAcrossTarp(tab, "left");
  deepEqual(await times(tab), ["1:28", "1:48", "2:08", "2:28"]);
});
