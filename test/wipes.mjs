#!/usr/bin/env node
// A browser may wipe any of a page's canvases at any time, and keep them for as long as it likes.
// A real reset takes them all for half a second, so these tests stage the rest.
import { deepEqual, equal, notDeepEqual, ok } from "node:assert/strict";
import { looks, noPicture, savedPicture, shownPicture, watchCanvases } from "./lib/canvases.mjs";
import { test, until } from "./lib/chromium.mjs";
import { covered, pass, playStretches, setShards, times, windUpClock } from "./lib/player.mjs";

const reloadNotice = "The serpent can’t be drawn just now. Reload the page to carry on.";

// A lost context is reset, and draws nothing. Patterns that were made from it are spoiled too.
function stageWipes() {
  const lost = new Set(), patterns = [];
  const methods = CanvasRenderingContext2D.prototype, { createPattern } = methods;
  const isLost = context => {
    if (context === contexts[window.stillborn]) lost.add(context);
    return lost.has(context);
  };

  methods.isContextLost = function () { return isLost(this); };
  for (const name of ["fill", "stroke", "fillRect", "fillText", "strokeText", "drawImage"]) {
    const draw = methods[name];
    methods[name] = function (...args) { if (!isLost(this)) draw.apply(this, args); };
  }

  methods.createPattern = function (canvas, repetition) {
    const pattern = createPattern.call(this, canvas, repetition);
    patterns.push({ canvas, pattern });
    return pattern;
  };

  const picks = {
    "all": () => true,
    "those on show": context => context.canvas.isConnected,
    "those out of sight": context => !context.canvas.isConnected,
    "the odd ones": (_, i) => i % 2 === 1,
    "the even ones": (_, i) => i % 2 === 0,
  };

  window.lose = pick => {
    for (const context of contexts.filter(picks[pick])) {
      lost.add(context);
      context.reset();
      for (const it of patterns) if (it.canvas === context.canvas) it.pattern.setTransform({ a: 0, d: 0 });
      context.canvas.dispatchEvent(new Event("contextlost"));
    }
  };

  window.handBack = () => {
    window.stillborn = undefined;
    for (const context of lost) {
      lost.delete(context);
      context.reset();
      context.canvas.dispatchEvent(new Event("contextrestored"));
    }
  };
}

const picks = ["all", "those on show", "those out of sight", "the odd ones", "the even ones"];
const options = { pixelRatio: 1.5, setUps: [windUpClock, watchCanvases, stageWipes] };
const lose = (tab, pick) => tab.run(pick => lose(pick), pick);
const handBack = tab => tab.run(() => handBack());

async function expectRedrawn(tab) {
  const before = await looks(tab);
  for (const pick of picks) {
    for (const frames of [0, 2]) {
      if (frames === 0) await tab.run(pick => (lose(pick), handBack()), pick);
      else await lose(tab, pick).then(() => tab.frames(frames)).then(() => handBack(tab));
      deepEqual(await looks(tab), before, `${pick} were lost for ${frames} frames`);
    }
  }
}

async function expectNoticeUntilHandedBack(tab) {
  const start = Date.now();
  await lose(tab, "all");
  await tab.waitFor(reloadNotice);
  ok(Date.now() - start >= 5000);
  await handBack(tab);
  await until("the notice goes", async () => !await tab.shows(reloadNotice));
}

await test("whichever canvases are wiped, the bench is drawn as before, and waits until it is", async browser => {
  const tab = await browser.open(options);
  await setShards(tab, 2);
  await tab.press("3");
  await expectRedrawn(tab);

  const state = async () => [await times(tab), await covered(tab), await tab.texts(".coach")];
  const before = await state();
  await lose(tab, "all");
  await pass(tab, 3);
  await handBack(tab);
  await tab.frames(2);
  deepEqual(await state(), before);
  await pass(tab, 2);
  deepEqual([before[0][0], (await times(tab))[0]], ["1:29", "1:27"]);
  deepEqual((await covered(tab)).map(it => it !== "0%"), [true, true, true, false]);
  notDeepEqual(await covered(tab), before[1]);
  await expectNoticeUntilHandedBack(tab);
});

await test("whichever canvases are wiped, a finished serpent is shown and saved whole, or not saved", async browser => {
  const tab = await browser.open({ ...options, pixelRatio: 1 });
  await playStretches(tab, 3, 3);
  const whole = await shownPicture(tab);
  equal(await savedPicture(tab), whole);
  await expectRedrawn(tab);
  await expectNoticeUntilHandedBack(tab);
  equal(await savedPicture(tab), whole);

  async function expectWholeOrNothing(moment) {
    const picture = await savedPicture(tab);
    ok(picture === whole || picture === null, `a wrong picture was saved ${moment}`);
    equal(await tab.shows(noPicture), picture === null);
    if (picture === null) await tab.click("Dismiss");
    await until("the notice goes", async () => !await tab.shows(noPicture));
    await handBack(tab);
  }

  await lose(tab, "all");
  await expectWholeOrNothing("while the canvases were lost");

  await tab.run(() => {
    const { toBlob } = HTMLCanvasElement.prototype;
    HTMLCanvasElement.prototype.toBlob = function (...args) {
      HTMLCanvasElement.prototype.toBlob = toBlob;
      lose("all");
      toBlob.apply(this, args);
    };
  });
  await expectWholeOrNothing("as the canvases were lost");

  for (const nth of [0, 1, 5]) {
    await lose(tab, "those out of sight");
    await tab.run(nth => { window.stillborn = contexts.length + nth; }, nth);
    await expectWholeOrNothing(`when new canvas ${nth} was lost from the start`);
  }

  equal(await savedPicture(tab), whole);

  // What's painted again is the serpent that's now on show, and not the first that was.
  await tab.click("Make another");
  await playStretches(tab, 3, 1);
  await tab.click("Earlier");
  await expectRedrawn(tab);
  equal(await savedPicture(tab), whole);
});
