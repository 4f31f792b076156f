#!/usr/bin/env node
// A page test's keys are all a US keyboard's, so these are pressed in Chromium.
import { deepEqual, ok } from "node:assert/strict";
import { test } from "./lib/chromium.mjs";
import { covered, pass, times, windUpClock } from "./lib/player.mjs";

async function choosePlate(browser) {
  const tab = await browser.open({ width: 1280, height: 800, setUps: [windUpClock] });
  await pass(tab, 2);
  await tab.press("ArrowRight", "ArrowRight");
  return tab;
}

await test("Russian keys break, sprinkle and pause, and a French 1 tosses with no Shift", async browser => {
  const tab = await choosePlate(browser);
  await tab.press("и", "KeyB");
  await pass(tab, 0.25);
  await tab.press("&", "Digit1");
  await pass(tab, 1.75);
  deepEqual([await covered(tab), (await times(tab))[0]], [["7%", "0%", "0%", "0%"], "1:28"]);
  await tab.press("ы", "KeyS");
  deepEqual(await times(tab), ["1:43", "2:03", "2:23", "2:43"]);
  await tab.press("з", "KeyP");
  ok(await tab.shows("The mortar can wait"));
});

await test("Dvorak keys go by their letters", async browser => {
  const tab = await choosePlate(browser);
  await tab.press("x", "KeyB");
  ok(await tab.shows("A turquoise plate."));
  await tab.press("b", "KeyN");
  ok(await tab.shows("A turquoise shard."));
});

const places = [..."QWERTYUIOPASDFGHJKLZXCVBNM"].map(it => `Key${it}`).concat([..."12345"].map(it => `Digit${it}`));

// What each layout types in those places, and the US letters of the keys that should then break,
// call the cart, sprinkle and pause. Some letters are marks.
const layouts = {
  US: ["q w e r t y u i o p a s d f g h j k l z x c v b n m 1 2 3 4 5", "BCSP"],
  "US with Caps Lock": ["Q W E R T Y U I O P A S D F G H J K L Z X C V B N M 1 2 3 4 5", "BCSP"],
  French: ["a z e r t y u i o p q s d f g h j k l w x c v b n , & é \" ' (", "BCSP"],
  Lithuanian: ["q w e r t y u i o p a s d f g h j k l z x c v b n m ą č ę ė į", "BCSP"],
  "one like Dvorak": ["' , . p y f g c r l a o e u i d h t n s q j k x b m 1 2 3 4 5", "NIZR"],
  "one with accents and a dead key": ["b é p o è v d l j ß a ı i e , c t s r à y Dead . ç ' q \" « » ( )", "QHKE"],
  Russian: ["й ц у к е н г ш щ з ф ы в а п р о л д я ч с м и т ь 1 2 3 4 5", "BCSP"],
  Greek: ["; ς ε ρ τ υ θ ι ο π α σ δ φ γ η ξ κ λ ζ χ ψ ω β ν μ 1 2 3 4 5", "BCSP"],
  Persian: ["ض ص ث ق ف غ ع ه خ ح ش س ی ب ل ا ت ن م ظ ط ز ر ذ د پ ۱ ۲ ۳ ۴ ۵", "BCSP"],
  Arabic: ["ض ص ث ق ف غ ع ه خ ح ش س ي ب ل ا ت ن م ئ ء ؤ ر ﻻ ى ة 1 2 3 4 5", "BCSP"],
  Thai: ["ๆ ไ ำ พ ะ ั ี ร น ย ฟ ห ก ด เ ้ ่ า ส ผ ป แ อ ิ ื ท ๅ / - ภ ถ", "BCSP"],
  Hindi: ["ौ ै ा ी ू ब ह ग द ज ो े ् ि ु प र क त ॆ ं म न व ल स १ २ ३ ४ ५", "BCSP"],
};

const [alt, ctrl, meta, shift] = [1, 2, 4, 8];

// Presses a key, and says whether the game took it from the browser.
async function isTaken(tab, ...key) {
  await tab.run(() => addEventListener("keydown", event => { window.pressed = event; }, { capture: true, once: true }));
  await tab.press(...key);
  return tab.run(() => pressed.defaultPrevented);
}

await test("on each keyboard, the game's eight keys work, and it leaves the rest to the browser", async browser => {
  const tab = await browser.open({ setUps: [windUpClock] });
  for (const [name, [row, letters]] of Object.entries(layouts)) {
    const typed = row.split(" "), keyAt = code => [typed[places.indexOf(code)], code];
    const [snap, cart, sprinkle, pause] = [...letters].map(it => keyAt(`Key${it}`));
    const tosses = [..."1234"].map(it => keyAt(`Digit${it}`));
    const used = [snap, cart, sprinkle, pause, ...tosses];
    for (const code of places.filter(code => !used.some(key => key[1] === code))) {
      ok(!await isTaken(tab, ...keyAt(code)), `${name}: ${code}`);
    }

    for (const key of used) {
      for (const held of [alt, ctrl, meta]) ok(!await isTaken(tab, ...key, held), `${name}: ${key} with ${held}`);
    }

    await pass(tab, 4);
    for (const key of [["ArrowRight"], snap, sprinkle]) await tab.press(...key);
    for (const [setter, key] of tosses.entries()) {
      await tab.press(...key);
      await pass(tab, 1.25);
      deepEqual((await covered(tab)).map(it => it !== "0%"), tosses.map((_, i) => i <= setter), name);
    }

    deepEqual([(await times(tab))[0], await tab.texts("footer :disabled")], ["1:40", ["Sprinkle"]], name);
    await tab.press(...cart);
    deepEqual(await tab.texts("footer :disabled"), ["More plates", "Sprinkle"], name);
    await tab.press(...pause);
    for (const button of ["Start over", "Start anew"]) await tab.click(button);
    await tab.waitFor("Frantic");
  }
});

await test("what a key types comes before where it is, and the top row tosses with Shift too", async browser => {
  const tab = await choosePlate(browser);
  await tab.press("b", "Digit2");
  await tab.press("3", "Digit4", shift);
  await tab.press("!", "Digit1", shift);
  await pass(tab, 1.5);
  deepEqual((await covered(tab)).map(it => it !== "0%"), [true, false, true, false]);
});

// DevTools sends an empty key in place of this one, so the page is given the event itself.
await test("the Arabic key that types two letters breaks a plate", async browser => {
  const tab = await choosePlate(browser);
  await tab.run(key => document.querySelector("main").dispatchEvent(new KeyboardEvent("keydown", { key, code: "KeyB", bubbles: true })), "لا");
  ok(await tab.shows("A turquoise shard."));
});
