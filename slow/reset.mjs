#!/usr/bin/env node
// Real graphics resets, on a GPU that's drawn in software. That takes minutes at this size.
//
//     stet build && SITE=site/tmp/site slow/reset.mjs
import { deepEqual, equal, ok } from "node:assert/strict";
import { looks, resetGraphics, savedPicture, watchCanvases } from "../test/lib/canvases.mjs";
import { test } from "../test/lib/chromium.mjs";
import { covered, letHarden, pass, playStretches, setShards, times, windUpClock } from "../test/lib/player.mjs";

await test("the bench, the finished serpent and its picture come through reset after reset", async browser => {
  const tab = await browser.open({ width: 1280, height: 800, pixelRatio: 1.5, setUps: [windUpClock, watchCanvases] });
  await setShards(tab, 3);
  await tab.press("p");
  deepEqual(await covered(tab), ["7%", "4%", "3%", "0%"]);
  const paused = await looks(tab);
  await resetGraphics(browser, tab);
  await tab.click("Carry on");
  deepEqual(await looks(tab), paused);
  deepEqual(await times(tab), ["1:29", "1:49", "2:09", "2:29"]);

  await pass(tab, 1);
  const playing = await looks(tab);
  await resetGraphics(browser, tab);
  deepEqual(await looks(tab), playing);
  await pass(tab, 1);
  deepEqual(await times(tab), ["1:27", "1:47", "2:07", "2:27"]);

  await letHarden(tab);
  await playStretches(tab, 2, 3);
  equal((await tab.texts("dd"))[0], "9");
  const picture = await savedPicture(tab);
  ok(picture);
  await tab.reload();
  equal(await savedPicture(tab), picture);

  await tab.run(() => {
    const slider = document.querySelector("input[type=range]");
    slider.value = 0.5;
    slider.dispatchEvent(new Event("input", { bubbles: true }));
  });

  const middle = await looks(tab);
  await resetGraphics(browser, tab);
  deepEqual(await looks(tab), middle);
  equal(await tab.run(() => document.querySelector("input[type=range]").value), "0.5");
  equal(await savedPicture(tab), picture);
}, { hasGpu: true });
