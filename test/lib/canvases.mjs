// Looks at the page's canvases, and at the pictures that it saves.
import { until } from "./chromium.mjs";

export const noPicture = "This browser couldn’t make the picture.";

// Lists every 2D context, whether or not it's on show, and every file that's offered to the player.
export function watchCanvases() {
  Object.assign(window, { contexts: [], restored: [], files: [] });
  const { getContext } = HTMLCanvasElement.prototype;
  HTMLCanvasElement.prototype.getContext = function (...args) {
    const context = getContext.apply(this, args);
    if (contexts.includes(context)) return context;
    contexts.push(context);
    this.addEventListener("contextrestored", () => restored.push(this));
    return context;
  };

  const { createObjectURL } = URL;
  URL.createObjectURL = file => (files.push(file), createObjectURL(file));
  window.digestOf = async file => new Uint32Array(await crypto.subtle.digest("SHA-256", await file.arrayBuffer())).join();
}

// A digest of the pixels of each canvas that's on show, and where that is.
export async function looks(tab) {
  await tab.frames(2);
  return tab.run(() => Promise.all([...document.querySelectorAll("canvas")].map(async it => {
    const box = JSON.stringify(it.getBoundingClientRect());
    return `${it.id} ${box} ${await digestOf(new Blob([it.toDataURL()]))}`;
  })));
}

// A digest of the picture that's saved, or null if the page says that it couldn't make one.
export async function savedPicture(tab) {
  await tab.click("Save the picture");
  await until("the picture is made", async () => await tab.run(() => files.length > 0) || tab.shows(noPicture));
  return tab.run(() => files.length > 0 ? digestOf(files.pop()) : null);
}

// The same of the serpent that's on show.
export function shownPicture(tab) {
  return tab.run(() => new Promise(done => document.querySelector("#serpent").toBlob(done)).then(digestOf));
}

// Crashes the GPU's process, and waits until the browser has handed back the canvases on show.
export async function resetGraphics(browser, tab) {
  await tab.run(() => { restored.length = 0; });
  await browser.send("Browser.crashGpuProcess");
  await until("the canvases are back", () => tab.run(() => [...document.querySelectorAll("canvas")].every(it => restored.includes(it))));
}
