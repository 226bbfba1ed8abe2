// Drives the built site in Chromium, for what test_tabs can't set up: a high-contrast theme, and a
// restart of the graphics.
import { spawn } from "node:child_process";
import { once } from "node:events";
import { mkdtemp, readFile, rm } from "node:fs/promises";
import { createServer } from "node:http";
import { tmpdir } from "node:os";
import { extname, join } from "node:path";
import { setTimeout as sleep } from "node:timers/promises";

const types = { ".html": "text/html", ".js": "text/javascript", ".css": "text/css", ".svg": "image/svg+xml" };

async function serveSite() {
  const server = createServer(async (request, response) => {
    const path = new URL(request.url, "http://site").pathname.replace(/\/$/, "/index.html");
    const body = await readFile(join(process.env.SITE, path)).catch(() => null);
    response.writeHead(body ? 200 : 404, { "content-type": types[extname(path)] ?? "text/plain" }).end(body);
  });
  await once(server.listen(0, "127.0.0.1"), "listening");
  return server;
}

// Returns a function that sends a DevTools command down Chromium's pipe, and waits for its answer.
function connect(chromium) {
  const waiting = new Map();
  let lastId = 0, unread = "";
  chromium.stdio[4].setEncoding("utf8").on("data", (text) => {
    const messages = (unread + text).split("\0");
    unread = messages.pop();
    for (const { id, result, error } of messages.map((message) => JSON.parse(message))) {
      if (error) waiting.get(id).reject(new Error(error.message));
      else waiting.get(id)?.resolve(result);
    }
  });
  chromium.on("exit", () => waiting.forEach(({ reject }) => reject(new Error("Chromium stopped"))));
  return (method, params = {}, sessionId) => new Promise((resolve, reject) => {
    waiting.set(++lastId, { resolve, reject });
    chromium.stdio[3].write(JSON.stringify({ id: lastId, method, params, sessionId }) + "\0");
  });
}

// Opens the site in a fresh browser, in a 1280x800 window. `media` has the media features to emulate.
export async function withPage({ flags = [], media = {} }, use) {
  const server = await serveSite();
  const profile = await mkdtemp(join(tmpdir(), "chromium-"));
  const chromium = spawn(
    process.env.CHROME_PATH || process.env.CHROME || "chromium",
    ["--headless", "--no-sandbox", "--remote-debugging-pipe", `--user-data-dir=${profile}`, ...flags],
    { stdio: ["ignore", "ignore", "ignore", "pipe", "pipe"], timeout: 300_000 },
  );
  const exited = once(chromium, "exit");
  try {
    const toBrowser = connect(chromium);
    const { targetId } = await toBrowser("Target.createTarget", { url: "about:blank" });
    const { sessionId } = await toBrowser("Target.attachToTarget", { targetId, flatten: true });
    const page = new Page(toBrowser, sessionId);
    const features = Object.entries(media).map(([name, value]) => ({ name, value }));
    await page.send("Emulation.setEmulatedMedia", { features });
    await page.send("Emulation.setDeviceMetricsOverride", { width: 1280, height: 800, deviceScaleFactor: 1, mobile: false });
    await page.send("Page.navigate", { url: `http://127.0.0.1:${server.address().port}/` });
    await page.until("the page opens", () => page.has("#view"));
    await use(page);
  } finally {
    chromium.kill();
    await exited;
    server.close();
    await rm(profile, { recursive: true, force: true, maxRetries: 10 });
  }
}

export const labeled = (label) => `[aria-label="${label}"]`;

class Page {
  constructor(toBrowser, sessionId) {
    this.toBrowser = toBrowser;
    this.send = (method, params) => toBrowser(method, params, sessionId);
  }

  // Calls a function in the page.
  async run(code, ...values) {
    const expression = `(${code})(...${JSON.stringify(values)})`;
    const reply = await this.send("Runtime.evaluate", { expression, awaitPromise: true, returnByValue: true });
    if (reply.exceptionDetails) throw new Error(`${reply.result.description}, given ${values}`);
    return reply.result.value;
  }

  has(selector) {
    return this.run((selector) => document.querySelector(selector) !== null, selector);
  }

  async until(what, isTrue, seconds = 30) {
    const deadline = Date.now() + 1000 * seconds;
    while (!(await isTrue())) {
      if (Date.now() > deadline) throw new Error(`Not within ${seconds} s: ${what}`);
      await sleep(100);
    }
  }

  // Waits for the page to be drawn, and for its colors to finish fading.
  settle() {
    return this.run(async () => {
      for (const _ of [1, 2]) await new Promise(requestAnimationFrame);
      await Promise.allSettled(document.getAnimations().map((animation) => animation.finished));
    });
  }

  // It moves neither the pointer nor the focus, which would both show in a picture.
  async click(selector) {
    await this.run((selector) => {
      document.querySelector(selector).dispatchEvent(new MouseEvent("click", { bubbles: true }));
    }, selector);
    await this.settle();
  }

  async tape(one, other) {
    for (const wall of [one, other]) await this.click(labeled(wall));
  }

  enter(room) {
    return this.click(`.rooms button:nth-child(${room})`);
  }

  fold() {
    return this.click(".notebook > .primary, .workbench .choices button");
  }

  // A picture of an element and a little of what's around it, with two pixels to each of the page's.
  async picture(selector) {
    const clip = await this.run((selector) => {
      const box = document.querySelector(selector).getBoundingClientRect();
      const [x, y] = [box.x, box.y].map((edge) => Math.max(Math.floor(edge) - 4, 0));
      const [right, bottom] = [Math.min(box.right + 4, innerWidth), Math.min(box.bottom + 4, innerHeight)];
      return { x, y, width: Math.ceil(right - x), height: Math.ceil(bottom - y), scale: 2 };
    }, selector);
    const { data } = await this.send("Page.captureScreenshot", { clip, optimizeForSpeed: true });

    // The browser reads the PNG, and sends back four bytes for each pixel.
    const bytes = Buffer.from(await this.run(async (png) => {
      const image = await createImageBitmap(new Blob([Uint8Array.fromBase64(png)]));
      const pen = new OffscreenCanvas(image.width, image.height).getContext("2d");
      pen.drawImage(image, 0, 0);
      return new Uint8Array(pen.getImageData(0, 0, image.width, image.height).data).toBase64();
    }, data), "base64");
    const colors = Uint32Array.from({ length: bytes.length / 4 }, (_, at) => bytes.readUIntBE(4 * at, 3));
    const at = (x, y) => colors[Math.floor(2 * (y - clip.y)) * 2 * clip.width + Math.floor(2 * (x - clip.x))];
    return { colors, at };
  }
}
