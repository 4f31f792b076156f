#!/usr/bin/env node
// The header, the advice and the footer's buttons stay in view when the browser's font is larger.
import { deepEqual, ok } from "node:assert/strict";
import { test } from "./lib/chromium.mjs";
import { playStretches, setShards, windUpClock } from "./lib/player.mjs";

const setFont = (tab, standard) => tab.send("Page.setFontSizes", { fontSizes: { standard } });

// Lists whatever is cut off, lies over something else, or has to be scrolled to.
function faults() {
  const found = [], page = document.documentElement;
  if (page.scrollHeight > innerHeight || page.scrollWidth > innerWidth) found.push("the page scrolls");
  const holds = (outer, inner) => inner.left > outer.left - 0.5 && inner.right < outer.right + 0.5
    && inner.top > outer.top - 0.5 && inner.bottom < outer.bottom + 0.5;
  const meet = (a, b) => Math.min(a.right, b.right) - Math.max(a.left, b.left) > 0.5
    && Math.min(a.bottom, b.bottom) - Math.max(a.top, b.top) > 0.5;

  for (const bar of document.querySelectorAll("main > header, main > footer")) {
    const room = bar.getBoundingClientRect(), placed = [];
    if (!holds(new DOMRect(0, 0, innerWidth, innerHeight), room)) found.push(`the ${bar.localName} is out of view`);
    for (const part of bar.querySelectorAll("h1, p, button")) {
      const contents = document.createRange();
      contents.selectNodeContents(part);
      const name = part.ariaLabel ?? part.textContent, lines = contents.getBoundingClientRect();
      const box = part.localName === "button" ? part.getBoundingClientRect() : lines;
      if (!holds(room, box) || !holds(box, lines)) found.push(`"${name}" is cut off`);
      if (placed.some(other => meet(box, other))) found.push(`"${name}" overlaps something`);
      placed.push(box);
    }
  }

  return found;
}

await test("at font size 24, everything is in view before and after the first break", async browser => {
  const tab = await browser.open({ setUps: [windUpClock] });
  await setFont(tab, 24);
  for (const buttons of [["Unhurried", "Steady", "Frantic"], ["More plates", "Sprinkle", "Let it harden"]]) {
    deepEqual(await tab.texts("footer button"), buttons);
    for (const [width, height] of [[390, 844], [844, 390], [1280, 800]]) {
      await tab.resize(width, height);
      await tab.frames(2);
      deepEqual(await tab.run(faults), [], `${width} by ${height}`);
    }

    await setShards(tab, 0);
  }
});

// The shortest advice, and the two longest.
const advice = [
  "Pau’s patch is full.",
  "A turquoise shard. Drag it to a setter, or press 1 to 4. To snap it, start a stroke beside it.",
  "You’re out of turquoise. Call for more plates, and the oldest pieces will make way.",
];

function withAdvice(text) {
  const words = [...document.querySelector(".coach").childNodes].find(node => node.nodeType === Node.TEXT_NODE);
  const sizes = [".coach", "footer button"].map(it => parseFloat(getComputedStyle(document.querySelector(it)).fontSize));
  const before = words.data;
  words.data = text;
  const { top, bottom } = document.querySelector("#stage").getBoundingClientRect();
  const result = { faults: faults(), bench: [top, bottom], sizes };
  words.data = before;
  return result;
}

// These are just either side of each width at which the layout changes, and some that are usual.
function windows(font) {
  const edges = [640, 800, 900, ...[18, 34, 48, 50, 56.25].map(rems => Math.floor(rems * font))];
  const widths = [390, 844, 1280, ...edges.flatMap(width => [width, width + 1])];
  return widths.filter(width => width >= 390).map(width => [width, width < 844 ? 844 : 390]);
}

await test("at each font size, whatever the advice, everything is in view, has grown, and keeps its place", async browser => {
  const tab = await browser.open({ setUps: [windUpClock, `() => { window.faults = ${faults}; }`] });

  // A finished serpent adds a button to the header.
  await playStretches(tab, 3, 0);
  await tab.click("Make another");
  const benches = new Map();
  for (const hasBegun of [false, true]) {
    if (hasBegun) await tab.reload().then(() => setShards(tab, 0));

    // With the game stopped, the sizes are quicker to try.
    await tab.run(() => { window.requestAnimationFrame = () => {}; });
    for (const hasTouch of [true, false]) {
      await tab.send("Emulation.setTouchEmulationEnabled", { enabled: hasTouch });
      for (const font of [17, 19, 22, 24]) {
        for (const [width, height] of windows(font)) {
          const where = `font size ${font} at ${width} by ${height}${hasTouch ? ", by touch" : ""}`;
          await tab.resize(width, height);
          await setFont(tab, 16);
          const usual = await tab.run(withAdvice, advice[0]);
          deepEqual(usual.bench, width > 640 ? [46, height - 50] : [44, height - 88]);
          await setFont(tab, font);
          for (const text of advice) {
            const { faults, bench, sizes } = await tab.run(withAdvice, text);
            deepEqual(faults, [], where);
            deepEqual(bench, benches.get(where) ?? bench, where);
            benches.set(where, bench);
            ok(bench[1] - bench[0] > height * 0.55, where);
            ok(sizes.every((size, i) => size > usual.sizes[i] * font / 16 - 0.01), where);
          }
        }
      }
    }
  }
});
