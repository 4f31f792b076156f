#!/usr/bin/env node
// Finished serpents are in the browser's database, which it may refuse to read.
import { deepEqual, equal } from "node:assert/strict";
import { test } from "./lib/chromium.mjs";
import { covered, letHarden, playStretches, setShards, windUpClock } from "./lib/player.mjs";

const refusedNotice = "Finished serpents can’t be read just now. Reload to try again.";

// This is in the tab's own storage, so that it lasts over a reload.
const refuse = (tab, how) => tab.run(how => { sessionStorage.refusal = how; }, how);

function stageRefusals() {
  const error = () => new DOMException("Refused", "UnknownError");
  const { open } = IDBFactory.prototype;
  IDBFactory.prototype.open = function (...args) {
    if (sessionStorage.refusal === "open throws") throw error();
    return open.apply(this, args);
  };
}

const options = { setUps: [windUpClock, stageRefusals] };
const notices = async tab => (await tab.texts(".toasts [data-kind]")).map(it => it.replace(/(OK|F8|×)+$/, ""));

await test("a refusal is reported, play goes on, and no serpent is lost", async browser => {
  const tab = await browser.open(options);
  for (const shards of [1, 2]) {
    await playStretches(tab, 3, shards);
    await tab.click("Make another");
  }

  await setShards(tab, 3);
  const bench = await covered(tab);
  await refuse(tab, "open throws");
  await tab.reload();
  await tab.waitFor(refusedNotice);
  deepEqual(await covered(tab), bench);
  await setShards(tab, 0);
  await letHarden(tab);
  await playStretches(tab, 2, 0);
  await tab.click("Make another");
  deepEqual(await notices(tab), [refusedNotice]);

  await refuse(tab, "");
  await tab.reload();
  await tab.click("Last serpent");
  await tab.waitFor("Serpent 3 of 3");
  equal((await tab.texts("dd"))[0], "3");
  deepEqual(await notices(tab), []);
});
