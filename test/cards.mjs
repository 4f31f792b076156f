#!/usr/bin/env node
// A page test can only read a canvas's colors, so this reads the cards' in Chromium.
import { deepEqual } from "node:assert/strict";
import { test } from "./lib/chromium.mjs";
import { pass, times, windUpClock } from "./lib/player.mjs";

// The colors of a card's time and its bar.
const usual = ["rgb(54, 43, 37)", "rgb(111, 127, 140)"];
const red = ["rgb(194, 42, 23)", "rgb(226, 70, 47)"];

const colors = tab => tab.run(() => [...document.querySelectorAll(".setter")].map(card => [
  getComputedStyle(card.querySelector(".time")).color,
  getComputedStyle(card.querySelector(".wetness")).backgroundColor,
]));

await test("a card is red for its last 15 seconds, and a sprinkle takes that away", async browser => {
  const tab = await browser.open({ width: 1280, height: 800, setUps: [windUpClock] });
  const expectFirstCard = async (time, first) =>
    deepEqual([(await times(tab))[0], await colors(tab)], [time, [first, usual, usual, usual]]);

  await tab.click("Frantic");
  await pass(tab, 2);
  for (const key of ["ArrowRight", "b"]) await tab.press(key);
  await pass(tab, 24.75);
  await expectFirstCard("0:16", usual);
  await pass(tab, 0.25);
  await expectFirstCard("0:15", red);
  await pass(tab, 5);
  deepEqual((await times(tab))[0], "0:10");
  await tab.click("Sprinkle");
  await expectFirstCard("0:25", usual);
});
