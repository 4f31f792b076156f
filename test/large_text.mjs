#!/usr/bin/env node
// The header, the advice and the footer's buttons stay in view when the browser's font is larger.
import { deepEqual } from "node:assert/strict";
import { test } from "./lib/chromium.mjs";
import { setShards, windUpClock } from "./lib/player.mjs";

const setFont = (tab, standard) => tab.send("Page.setFontSizes", { fontSizes: { standard } });

// Lists whatever is cut off, lies over something else, or has to be scrolled to.
function faults() {
  const found = [], page = document.documentElement;
  if (page.scrollHeight > innerHeight || page.scrollWidth > innerWidth) found.push("the page scrolls");
  const holds = (outer, inner) => inner.left > outer.left - 0.5 && inner.right < outer.right + 0.5
    && inner.top > outer.top - 0.5 && inner.bottom < outer.bottom + 0.5;
  const meet = (a, b) => Math.min(a.right, b.right) - Math.max(a.left, b.left) > 0.5
    && Math.min(a.bottom, b.bottom) - Math.max(a.top, b.top) > 0.5;

  for (const bar of document.querySelectorAll("main > header, main > footer")) {
    const room = bar.getBoundingClientRect(), placed = [];
    if (!holds(new DOMRect(0, 0, innerWidth, innerHeight), room)) found.push(`the ${bar.localName} is out of view`);
    for (const part of bar.querySelectorAll("h1, p, button")) {
      const contents = document.createRange();
      contents.selectNodeContents(part);
      const name = part.ariaLabel ?? part.textContent, lines = contents.getBoundingClientRect();
      const box = part.localName === "button" ? part.getBoundingClientRect() : lines;
      if (!holds(room, box) || !holds(box, lines)) found.push(`"${name}" is cut off`);
      if (placed.some(other => meet(box, other))) found.push(`"${name}" overlaps something`);
      placed.push(box);
    }
  }

  return found;
}

await test("at font size 24, everything is in view before and after the first break", async browser => {
  const tab = await browser.open({ setUps: [windUpClock] });
  await setFont(tab, 24);
  for (const buttons of [["Unhurried", "Steady", "Frantic"], ["More plates", "Sprinkle", "Let it harden"]]) {
    deepEqual(await tab.texts("footer button"), buttons);
    for (const [width, height] of [[390, 844], [844, 390], [1280, 800]]) {
      await tab.resize(width, height);
      await tab.frames(2);
      deepEqual(await tab.run(faults), [], `${width} by ${height}`);
    }

    await setShards(tab, 0);
  }
});
