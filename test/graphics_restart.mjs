#!/usr/bin/env node
// When the browser's graphics restart, every picture comes back by itself, just as it was.
import assert from "node:assert/strict";
import { setTimeout as sleep } from "node:timers/promises";
import { labeled, withPage } from "./support/chromium.mjs";

// These have the GPU's process keep the canvases, even on a machine with no GPU.
const flags = ["--use-angle=swiftshader", "--enable-unsafe-swiftshader", "--ignore-gpu-blocklist", "--enable-gpu", "--enable-gpu-rasterization"];

// This runs in the page. It reads a small copy of each canvas, since Chromium takes a canvas that's
// often read away from the GPU.
function canvases() {
  return [...document.querySelectorAll("canvas")].map((canvas) => {
    const pen = new OffscreenCanvas(24, 24).getContext("2d");
    pen.drawImage(canvas, 0, 0, 24, 24);
    return { name: canvas.ariaLabel, bytes: [...pen.getImageData(0, 0, 24, 24).data] };
  });
}

// This runs in the page too. The plan shows her place, her paint and her tapes.
function work() {
  return [document.querySelector(".plan").outerHTML, { ...localStorage }];
}

async function expectToOutlastRestart(page, names) {
  // A splash takes a moment to spread.
  await sleep(500);
  await page.settle();
  const [before, workBefore] = [await page.run(canvases), await page.run(work)];
  assert.deepEqual(before.map(({ name }) => name), names);
  assert(before.every(({ bytes }) => bytes.some((byte) => byte > 0)), "A picture was blank to begin with");

  await page.run(() => {
    globalThis.restored = new Set();
    document.addEventListener("contextrestored", (event) => restored.add(event.target), true);
  });
  await page.toBrowser("Browser.crashGpuProcess");
  await page.until("the browser restores every canvas", async () => (await page.run(() => restored.size)) === names.length);
  for (const [index, { name, bytes }] of before.entries()) {
    const isBack = async () => (await page.run(canvases))[index].bytes.every((byte, at) => byte === bytes[at]);
    await page.until(`"${name}" is as it was`, isBack, 10);
  }
  assert.deepEqual(await page.run(work), workBefore);
}

await withPage({ flags, media: { "prefers-reduced-motion": "reduce" } }, async (page) => {
  await expectToOutlastRestart(page, ["The room"]);
  await page.enter(3);
  await page.click(labeled("Throw paint"));
  await page.tape("Rose", "Fern");
  await page.fold();
  await expectToOutlastRestart(page, [
    "The room",
    "A paper model of the floor, with your tapes on it. The arrow keys turn it.",
    "Rose in the room",
    "Rose in your model",
  ]);
});
