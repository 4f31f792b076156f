#!/usr/bin/env node
// A page test's keys are all a US keyboard's, so these are pressed in Chromium.
import { deepEqual, ok } from "node:assert/strict";
import { test } from "./lib/chromium.mjs";
import { covered, pass, times, windUpClock } from "./lib/player.mjs";

async function choosePlate(browser) {
  const tab = await browser.open({ width: 1280, height: 800, setUps: [windUpClock] });
  await pass(tab, 2);
  await tab.press("ArrowRight", "ArrowRight");
  return tab;
}

await test("Russian keys break, sprinkle and pause, and a French 1 tosses with no Shift", async browser => {
  const tab = await choosePlate(browser);
  await tab.press("и", "KeyB");
  await pass(tab, 0.25);
  await tab.press("&", "Digit1");
  await pass(tab, 1.75);
  deepEqual([await covered(tab), (await times(tab))[0]], [["7%", "0%", "0%", "0%"], "1:28"]);
  await tab.press("ы", "KeyS");
  deepEqual(await times(tab), ["1:43", "2:03", "2:23", "2:43"]);
  await tab.press("з", "KeyP");
  ok(await tab.shows("The mortar can wait"));
});

await test("Dvorak keys go by their letters", async browser => {
  const tab = await choosePlate(browser);
  await tab.press("x", "KeyB");
  ok(await tab.shows("A turquoise plate."));
  await tab.press("b", "KeyN");
  ok(await tab.shows("A turquoise shard."));
});
