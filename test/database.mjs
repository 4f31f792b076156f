#!/usr/bin/env node
// Finished serpents are in the browser's database, which it may refuse to read.
import { deepEqual, equal } from "node:assert/strict";
import { test, until } from "./lib/chromium.mjs";
import { covered, letHarden, playStretches, setShards, windUpClock } from "./lib/player.mjs";

const refusedNotice = "Finished serpents can’t be read just now. Reload to try again.";

// This is in the tab's own storage, so that it lasts over a reload.
const refuse = (tab, how) => tab.run(how => { sessionStorage.refusal = how; }, how);

const refusals = ["open throws", "open fails", "no transactions", "serpents/", "removed serpents/"];

// The last two refusals are of just one kind of record, and leave the page free to write.
function stageRefusals() {
  const error = () => new DOMException("Refused", "UnknownError");
  const { open } = IDBFactory.prototype, { transaction } = IDBDatabase.prototype, { getAll } = IDBObjectStore.prototype;
  IDBFactory.prototype.open = function (...args) {
    if (sessionStorage.refusal === "open throws") throw error();
    if (sessionStorage.refusal !== "open fails") return open.apply(this, args);
    const request = Object.assign(new EventTarget(), { error: error() });
    request.addEventListener("error", event => request.onerror?.(event));
    setTimeout(() => request.dispatchEvent(new Event("error")));
    return request;
  };

  IDBDatabase.prototype.transaction = function (...args) {
    if (sessionStorage.refusal === "no transactions") throw error();
    return transaction.apply(this, args);
  };

  IDBObjectStore.prototype.getAll = function (...args) {
    if (sessionStorage.refusal === args[0]?.lower) throw error();
    return getAll.apply(this, args);
  };
}

const options = { setUps: [windUpClock, stageRefusals] };
const notices = async tab => (await tab.texts(".toasts [data-kind]")).map(it => it.replace(/(OK|F8|×)+$/, ""));

// Leaves the page with this save, in place of the one that it makes as it goes.
async function reloadWithSave(tab, text) {
  const { identifier } = await tab.send("Page.addScriptToEvaluateOnNewDocument", { source: `(${text => {
    localStorage[Object.keys(localStorage).find(key => key.endsWith(":unsent/current serpent"))] = text;
  }})(${JSON.stringify(text)})` });
  await tab.reload();
  await tab.send("Page.removeScriptToEvaluateOnNewDocument", { identifier });
}

async function finishSerpent(tab, shards) {
  await setShards(tab, shards);
  await letHarden(tab);
  await playStretches(tab, 2, 0);
}

// How many shards each finished serpent has, from the oldest.
async function finishedSerpents(tab) {
  await tab.click("Last serpent");
  const shards = [];
  for (;;) {
    await tab.frames(1);
    shards.unshift(Number((await tab.texts("dd"))[0]));
    if (await tab.shows("Serpent 1 of")) break;
    await tab.click("Earlier");
  }

  await tab.click("Back to work");
  return shards;
}

await test("a refusal is reported, play goes on, and no serpent is lost", async browser => {
  const tab = await browser.open(options);
  for (const shards of [1, 2]) {
    await playStretches(tab, 3, shards);
    await tab.click("Make another");
  }

  await setShards(tab, 3);
  const bench = await covered(tab);
  await refuse(tab, "open throws");
  await tab.reload();
  await tab.waitFor(refusedNotice);
  deepEqual(await covered(tab), bench);
  await finishSerpent(tab, 0);
  await tab.click("Make another");
  deepEqual(await notices(tab), [refusedNotice]);
  equal(await tab.shows("couldn't be saved"), false);

  await refuse(tab, "");
  await tab.reload();
  await tab.click("Last serpent");
  await tab.waitFor("Serpent 3 of 3");
  equal((await tab.texts("dd"))[0], "3");
  deepEqual(await notices(tab), []);
});

await test("however the browser refuses, and even if the save has lost count, every serpent stays as it was", async browser => {
  const tab = await browser.open(options);
  const expected = [4];
  await finishSerpent(tab, 4);
  await tab.click("Make another");
  for (const [turn, refusal] of refusals.entries()) {
    await refuse(tab, refusal);
    if ([1, 3, 4].includes(turn)) await reloadWithSave(tab, "{}"); else await tab.reload();

    // With only their removals refused, the serpents themselves are all there.
    const due = refusal === "removed serpents/" ? [] : [refusedNotice];
    if (due.length > 0) await tab.waitFor(refusedNotice);
    else await until("they're read", async () => (await tab.texts("[aria-label='Last serpent']")).length > 0);
    expected.push(turn % 4);
    await finishSerpent(tab, turn % 4);
    await tab.click("Make another");
    deepEqual(await notices(tab), due, refusal);
    await refuse(tab, "");
    await tab.reload();
    deepEqual(await finishedSerpents(tab), expected, refusal);
    deepEqual(await notices(tab), [], refusal);
  }
});

await test("the notice stays until it's dismissed or the serpents are read, and none that was removed comes back", async browser => {
  const tab = await browser.open(options);
  const bare = { pace: "steady", patches: Array(12).fill({ tiles: [], wet_ms: 0 }) };
  await tab.run(record => { localStorage["finished serpent"] = JSON.stringify({ record }); }, bare);
  await tab.reload();
  for (const button of ["Last serpent", "Remove", "Remove it"]) await tab.click(button);
  await tab.waitFor("Stretch 1 of 3");
  await setShards(tab, 0);

  await refuse(tab, "open throws");
  await tab.reload();
  await tab.waitFor(refusedNotice);
  deepEqual(await tab.texts("[aria-label='Last serpent']"), []);
  await tab.click("Dismiss");
  await setShards(tab, 1);
  await until("the notice goes", async () => !await tab.shows(refusedNotice));

  await tab.reload();
  await tab.waitFor(refusedNotice);
  await refuse(tab, "");
  await finishSerpent(await browser.open(options), 0);
  await until("the notice goes", async () => !await tab.shows(refusedNotice));
});
