// Drives the built site in Chromium, for what test_tabs can't set up: a high-contrast theme, and a
// restart of the graphics.
import { spawn } from "node:child_process";
import { once } from "node:events";
import { mkdtemp, readFile, rm } from "node:fs/promises";
import { createServer } from "node:http";
import { tmpdir } from "node:os";
import { extname, join } from "node:path";
import { setTimeout as sleep } from "node:timers/promises";
import { inflateSync } from "node:zlib";

const types = { ".html": "text/html", ".js": "text/javascript", ".css": "text/css", ".svg": "image/svg+xml" };

async function serveSite() {
  const server = createServer(async (request, response) => {
    const path = new URL(request.url, "http://site").pathname.replace(/\/$/, "/index.html");
    const body = await readFile(join(process.env.SITE, path)).catch(() => null);
    response.writeHead(body ? 200 : 404, { "content-type": types[extname(path)] ?? "text/plain" }).end(body);
  });
  await once(server.listen(0, "127.0.0.1"), "listening");
  return server;
}

// Returns a function that sends a DevTools command down Chromium's pipe, and waits for its answer.
function connect(chromium) {
  const waiting = new Map();
  let lastId = 0, unread = "";
  chromium.stdio[4].setEncoding("utf8").on("data", (text) => {
    const messages = (unread + text).split("\0");
    unread = messages.pop();
    for (const { id, result, error } of messages.map((message) => JSON.parse(message))) {
      if (error) waiting.get(id).reject(new Error(error.message));
      else waiting.get(id)?.resolve(result);
    }
  });
  chromium.on("exit", () => waiting.forEach(({ reject }) => reject(new Error("Chromium stopped"))));
  return (method, params = {}, sessionId) => new Promise((resolve, reject) => {
    waiting.set(++lastId, { resolve, reject });
    chromium.stdio[3].write(JSON.stringify({ id: lastId, method, params, sessionId }) + "\0");
  });
}

// Opens the site in a fresh browser, in a 1280x800 window. `media` has the media features to emulate.
export async function withPage({ flags = [], media = {} }, use) {
  const server = await serveSite();
  const profile = await mkdtemp(join(tmpdir(), "chromium-"));
  const chromium = spawn(
    process.env.CHROME_PATH || process.env.CHROME || "chromium",
    ["--headless", "--no-sandbox", "--remote-debugging-pipe", `--user-data-dir=${profile}`, ...flags],
    { stdio: ["ignore", "ignore", "ignore", "pipe", "pipe"], timeout: 300_000 },
  );
  const exited = once(chromium, "exit");
  try {
    const toBrowser = connect(chromium);
    const { targetId } = await toBrowser("Target.createTarget", { url: "about:blank" });
    const { sessionId } = await toBrowser("Target.attachToTarget", { targetId, flatten: true });
    const page = new Page(toBrowser, sessionId, media);
    const features = Object.entries(media).map(([name, value]) => ({ name, value }));
    await page.send("Emulation.setEmulatedMedia", { features });
    await page.send("Emulation.setDeviceMetricsOverride", { width: 1280, height: 800, deviceScaleFactor: 1, mobile: false });
    await page.send("Page.navigate", { url: `http://127.0.0.1:${server.address().port}/` });
    await page.until("the page opens", () => page.has("#view"));
    await use(page);
  } finally {
    chromium.kill();
    await exited;
    server.close();
    await rm(profile, { recursive: true, force: true, maxRetries: 10 });
  }
}

export const labeled = (label) => `[aria-label="${label}"]`;

class Page {
  constructor(toBrowser, sessionId, media) {
    this.media = media;
    this.toBrowser = toBrowser;
    this.send = (method, params) => toBrowser(method, params, sessionId);
  }

  // Calls a function in the page.
  async run(code, ...values) {
    const expression = `(${code})(...${JSON.stringify(values)})`;
    const reply = await this.send("Runtime.evaluate", { expression, awaitPromise: true, returnByValue: true });
    if (reply.exceptionDetails) throw new Error(`${reply.result.description}, given ${values}`);
    return reply.result.value;
  }

  has(selector) {
    return this.run((selector) => document.querySelector(selector) !== null, selector);
  }

  async until(what, isTrue, seconds = 30) {
    const deadline = Date.now() + 1000 * seconds;
    while (!(await isTrue())) {
      if (Date.now() > deadline) throw new Error(`Not within ${seconds} s: ${what}`);
      await sleep(100);
    }
  }

  // Waits for the page to be drawn, and cuts short any fading.
  settle() {
    return this.run(async () => {
      await new Promise(requestAnimationFrame);
      for (const animation of document.getAnimations()) animation.finish();
    });
  }

  // It moves neither the pointer nor the focus, which would both show in a picture.
  async click(selector) {
    await this.run((selector) => {
      document.querySelector(selector).dispatchEvent(new MouseEvent("click", { bubbles: true }));
    }, selector);
    await this.settle();
  }

  // The focus shows only once she has used the keyboard.
  async focus(selector) {
    for (const type of ["keyDown", "keyUp"]) await this.send("Input.dispatchKeyEvent", { type, key: "Tab", windowsVirtualKeyCode: 9 });
    await this.run((selector) => document.querySelector(selector).focus(), selector);
    await this.settle();
  }

  async blur() {
    await this.run(() => document.activeElement.blur());
    await this.settle();
  }

  async tape(one, other) {
    for (const wall of [one, other]) await this.click(labeled(wall));
  }

  enter(room) {
    return this.click(`.rooms button:nth-child(${room})`);
  }

  // Opens the paper model, and skips to the end of its folding.
  async fold() {
    await this.click(".notebook > .primary");
    await this.run((selector) => {
      const slider = document.querySelector(selector);
      slider.value = 100;
      slider.dispatchEvent(new Event("input", { bubbles: true }));
    }, labeled("Folding"));
    await this.until("the verdict shows", () => this.has(".outcome p"));
  }

  // A picture of an element and a little of what's around it, with two pixels to each of the page's.
  async picture(selector) {
    const clip = await this.run((selector) => {
      const box = document.querySelector(selector).getBoundingClientRect();
      const [x, y] = [box.x, box.y].map((edge) => Math.max(Math.floor(edge) - 4, 0));
      const [right, bottom] = [Math.min(box.right + 4, innerWidth), Math.min(box.bottom + 4, innerHeight)];
      return { x, y, width: Math.ceil(right - x), height: Math.ceil(bottom - y), scale: 2 };
    }, selector);
    const { data } = await this.send("Page.captureScreenshot", { clip, optimizeForSpeed: true });
    const colors = colorsIn(Buffer.from(data, "base64"));
    const at = (x, y) => colors[Math.floor(2 * (y - clip.y)) * 2 * clip.width + Math.floor(2 * (x - clip.x))];
    return { colors, at };
  }
}

// A screenshot's pixels, row by row, each as 0xRRGGBB. It reads only PNGs of the kind that Chromium
// writes in a hurry, where each row of bytes is added to the one above.
function colorsIn(png) {
  const [width, height, step] = [png.readUInt32BE(16), png.readUInt32BE(20), png[25] === 6 ? 4 : 3];
  const chunks = [];
  for (let at = 8; at < png.length; at += 12 + png.readUInt32BE(at)) {
    if (png.toString("ascii", at + 4, at + 8) === "IDAT") chunks.push(png.subarray(at + 8, at + 8 + png.readUInt32BE(at)));
  }
  const bytes = inflateSync(Buffer.concat(chunks));
  const [colors, row] = [new Uint32Array(width * height), Buffer.alloc(width * step)];
  for (let y = 0; y < height; y++) {
    const start = y * (row.length + 1);
    if (bytes[start] !== 2) throw new Error(`A screenshot has PNG filter ${bytes[start]}, which this can't read`);
    for (let at = 0; at < row.length; at++) row[at] += bytes[start + 1 + at];
    for (let x = 0; x < width; x++) colors[y * width + x] = row.readUIntBE(x * step, 3);
  }
  return colors;
}
