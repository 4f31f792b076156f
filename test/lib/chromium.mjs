// Drives the built page in Chromium, for what a page test can't do to its browser: reset the
// graphics, refuse the database, or change the font size or the keyboard.
import { spawn } from "node:child_process";
import { once } from "node:events";
import { mkdtempSync, readFileSync, rmSync } from "node:fs";
import { createServer } from "node:http";
import { tmpdir } from "node:os";
import { extname, join } from "node:path";
import { setTimeout as sleep } from "node:timers/promises";

export { sleep };

// Only a test that fails waits this long, so it allows for a slow machine.
const patienceMs = 90_000;

// These give canvases a GPU, drawn in software, which a reset can then take away.
const gpuFlags = [
  "--use-angle=swiftshader", "--enable-unsafe-swiftshader", "--ignore-gpu-blocklist",
  "--enable-gpu-rasterization", "--disable-gpu-process-crash-limit",
];

// Asks until the answer is something, and returns that.
export async function until(what, ask) {
  for (const start = Date.now(); Date.now() - start < patienceMs; await sleep(50)) {
    const answer = await ask();
    if (answer) return answer;
  }

  throw new Error(`Gave up waiting until ${what}`);
}

// Runs a test in a browser of its own. A script's argument picks the tests that have it in their titles.
export async function test(title, steps, { hasGpu = false } = {}) {
  if (!title.includes(process.argv[2] ?? "")) return;
  const server = await serve(process.env.SITE);
  const browser = new Browser(`http://127.0.0.1:${server.address().port}`, hasGpu);
  try {
    await steps(browser);
    if (browser.errors.length > 0) throw new Error(`The page had errors: ${browser.errors}`);
    console.log(`passed: ${title}`);
  } catch (error) {
    console.log(`failed: ${title}\n${error.stack}`);
    process.exitCode = 1;
  } finally {
    await browser.close();
    server.close();
  }
}

async function serve(folder) {
  const types = { ".html": "text/html", ".js": "text/javascript", ".css": "text/css" };
  const server = createServer((request, response) => {
    const { pathname } = new URL(request.url, "http://127.0.0.1");
    const file = join(folder, pathname === "/" ? "index.html" : pathname);
    try {
      response.setHeader("content-type", types[extname(file)] ?? "text/plain").end(readFileSync(file));
    } catch {
      response.writeHead(404).end();
    }
  });

  await once(server.listen(0, "127.0.0.1"), "listening");
  return server;
}

class Browser {
  errors = [];
  #replies = new Map();
  #lastId = 0;

  constructor(origin, hasGpu) {
    this.origin = origin;
    this.profile = mkdtempSync(join(tmpdir(), "serpent-"));
    this.process = spawn(process.env.CHROME_PATH ?? process.env.CHROME ?? "chromium", [
      "--headless", "--no-sandbox", "--remote-debugging-pipe", "--mute-audio",
      "--disable-background-networking", `--user-data-dir=${this.profile}`,
      ...(hasGpu ? gpuFlags : ["--disable-gpu"]),
    ], { stdio: ["ignore", "ignore", "ignore", "pipe", "pipe"] });

    let unread = "";
    this.process.stdio[4].setEncoding("utf8").on("data", text => {
      const messages = (unread + text).split("\0");
      unread = messages.pop();
      for (const message of messages) this.#hear(JSON.parse(message));
    });
  }

  #hear({ id, method, params, sessionId, ...reply }) {
    this.#replies.get(id)?.(reply);

    // "Leave site?" comes up if a file is still being written, and the player leaves anyway.
    if (method === "Page.javascriptDialogOpening") this.send("Page.handleJavaScriptDialog", { accept: true }, sessionId);
    if (method === "Runtime.exceptionThrown") this.errors.push(JSON.stringify(params.exceptionDetails));
    if (method === "Runtime.consoleAPICalled" && params.type === "error") this.errors.push(JSON.stringify(params.args));
  }

  // Sends a DevTools command, and waits for its result.
  send(method, params = {}, sessionId) {
    const id = ++this.#lastId;
    this.process.stdio[3].write(`${JSON.stringify({ id, method, params, sessionId })}\0`);
    return new Promise((resolve, reject) => {
      const timer = setTimeout(() => reject(new Error(`${method} got no reply`)), patienceMs).unref();
      this.#replies.set(id, ({ result, error }) => {
        clearTimeout(timer);
        if (error) reject(new Error(`${method}: ${error.message}`)); else resolve(result);
      });
    });
  }

  // Each of `setUps` is a function that runs in the page before the game does.
  async open({ width = 700, height = 500, pixelRatio = 1, setUps = [] } = {}) {
    const { targetId } = await this.send("Target.createTarget", { url: "about:blank", newWindow: true });
    const { sessionId } = await this.send("Target.attachToTarget", { targetId, flatten: true });
    const tab = new Tab((method, params) => this.send(method, params, sessionId));
    await tab.send("Page.enable");
    await tab.send("Runtime.enable");
    await tab.send("Browser.setDownloadBehavior", { behavior: "deny" });
    for (const setUp of setUps) await tab.send("Page.addScriptToEvaluateOnNewDocument", { source: `(${setUp})()` });
    await tab.resize(width, height, pixelRatio);
    await tab.send("Page.navigate", { url: `${this.origin}/?seed=7` });
    await tab.waitForPage();
    return tab;
  }

  async close() {
    this.send("Browser.close").catch(() => {});
    await once(this.process, "exit");
    rmSync(this.profile, { recursive: true, force: true, maxRetries: 10 });
  }
}

class Tab {
  constructor(send) { this.send = send; }

  // Calls a function in the page.
  async run(code, ...args) {
    const expression = `(${code})(...${JSON.stringify(args)})`;
    const reply = await this.send("Runtime.evaluate", { expression, awaitPromise: true, returnByValue: true, userGesture: true });
    if (reply.exceptionDetails) throw new Error(reply.exceptionDetails.exception.description);
    return reply.result.value;
  }

  resize(width, height, deviceScaleFactor = 1) {
    return this.send("Emulation.setDeviceMetricsOverride", { width, height, deviceScaleFactor, mobile: false });
  }

  frames(count) {
    return this.run(async count => { while (count-- > 0) await new Promise(requestAnimationFrame); }, count);
  }

  async waitForPage() {
    // A question fails if the page is replaced while it's being asked.
    await until("the page loads", () => this.run(() => !window.isLeaving && !!document.querySelector("canvas")).catch(() => false));
    await this.frames(3);
  }

  async reload() {
    await this.run(() => { window.isLeaving = true; });
    await this.send("Page.reload");
    await this.waitForPage();
  }

  texts(selector) {
    return this.run(selector => [...document.querySelectorAll(selector)].map(it => it.textContent), selector);
  }

  shows(text) { return this.run(text => document.body.innerText.includes(text), text); }
  waitFor(text) { return until(`the page shows "${text}"`, () => this.shows(text)); }

  click(label) {
    return until(`"${label}" can be pressed`, () => this.run(label => {
      const button = [...document.querySelectorAll("button:enabled")]
        .find(it => (it.ariaLabel ?? it.textContent) === label && it.checkVisibility());
      button?.click();
      return !!button;
    }, label));
  }

  // `key` is what the key types, and `code` is where it is.
  async press(key, code = "", modifiers = 0) {
    for (const type of ["keyDown", "keyUp"]) await this.send("Input.dispatchKeyEvent", { type, key, code, modifiers });
  }
}
