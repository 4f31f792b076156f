// Looks at the page's canvases, and at the pictures that it saves.
import { createHash } from "node:crypto";
import { until } from "./chromium.mjs";

export const noPicture = "This browser couldn’t make the picture.";

// Lists every 2D context, whether or not it's on show, and every file that's offered to the player.
export function watchCanvases() {
  Object.assign(window, { contexts: [], restored: [], files: [] });
  const { getContext } = HTMLCanvasElement.prototype;
  HTMLCanvasElement.prototype.getContext = function (...args) {
    const context = getContext.apply(this, args);
    if (contexts.includes(context)) return context;
    contexts.push(context);
    this.addEventListener("contextrestored", () => restored.push(this));
    return context;
  };

  const { createObjectURL } = URL;
  URL.createObjectURL = file => (files.push(file), createObjectURL(file));
}

const digest = text => createHash("sha256").update(text).digest("hex").slice(0, 12);

// A digest of the pixels of each canvas that's on show, and where that is.
export async function looks(tab) {
  await tab.frames(2);
  const canvases = await tab.run(() => [...document.querySelectorAll("canvas")]
    .map(it => [it.id, it.toDataURL(), JSON.stringify(it.getBoundingClientRect())]));
  return canvases.map(([id, pixels, box]) => `${id} ${digest(pixels)} ${box}`);
}

// A digest of the picture that's saved, or null if the page says that it couldn't make one.
export async function savedPicture(tab) {
  await tab.click("Save the picture");
  await until("the picture is made", async () => await tab.run(() => files.length > 0) || tab.shows(noPicture));
  const bytes = await tab.run(async () => files.length > 0 && new Uint8Array(await files.pop().arrayBuffer()).join());
  return bytes ? digest(bytes) : null;
}

// The same of the serpent that's on show.
export async function shownPicture(tab) {
  return digest(await tab.run(async () => {
    const file = await new Promise(done => document.querySelector("#serpent").toBlob(done));
    return new Uint8Array(await file.arrayBuffer()).join();
  }));
}

// Crashes the GPU's process, and waits until the browser has handed back the canvases on show.
export async function resetGraphics(browser, tab) {
  await tab.run(() => { restored.length = 0; });
  await browser.send("Browser.crashGpuProcess");
  await until("the canvases are back", () => tab.run(() => [...document.querySelectorAll("canvas")].every(it => restored.includes(it))));
}
