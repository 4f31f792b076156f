// Plays the built page by keys, on a clock that the test winds.
import { until } from "./chromium.mjs";

// The game goes by its frames' times, so this makes a quarter of a second pass in each frame that's
// asked for, and none in any other. A picture of the bench then stays just the same.
export function windUpClock() {
  const realFrame = requestAnimationFrame.bind(window);
  let now = 0;
  window.requestAnimationFrame = draw => realFrame(() => draw(now));
  window.pass = async seconds => {
    for (let frame = 0; frame <= seconds * 4; frame++) {
      await new Promise(realFrame);
      if (frame < seconds * 4) now += 250;
    }

    await new Promise(realFrame);
  };
}

export const pass = (tab, seconds) => tab.run(seconds => window.pass(seconds), seconds);
export const covered = tab => tab.texts(".covered");
export const times = tab => tab.texts(".time");

// Breaks a plate of a new cartload, and has this many setters set a shard of it.
export async function setShards(tab, count) {
  await pass(tab, 2);
  for (const key of ["ArrowRight", "b"]) await tab.press(key);
  await pass(tab, 0.25);
  for (const key of "1234".slice(0, count)) await tab.press(key);
  await pass(tab, 1.5);
}

export async function letHarden(tab) {
  for (const button of ["Let it harden", "Finish it"]) await tab.click(button);
  await until("the mortar is hard", async () => (await times(tab)).every(time => time === "0:00"));
  await pass(tab, 5.5);
}

export async function playStretches(tab, stretches, shards) {
  for (let stretch = 0; stretch < stretches; stretch++) {
    await setShards(tab, shards);
    await letHarden(tab);
  }
}
