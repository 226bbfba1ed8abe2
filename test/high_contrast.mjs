#!/usr/bin/env node
// In a dark high-contrast theme and a light one, she can read the page and tell its states apart.
// It goes by the screen's pixels, since the theme replaces some of a style sheet's colors and not
// others.
import { labeled, withPage } from "./support/chromium.mjs";

function luminance(color) {
  const [red, green, blue] = [16, 8, 0]
    .map((shift) => ((color >> shift) & 255) / 255)
    .map((value) => (value <= 0.04045 ? value / 12.92 : ((value + 0.055) / 1.055) ** 2.4));
  return 0.2126 * red + 0.7152 * green + 0.0722 * blue;
}

function contrast(one, other) {
  const [dark, light] = [luminance(one), luminance(other)].sort((a, b) => a - b);
  return (light + 0.05) / (dark + 0.05);
}

function commonest(colors) {
  const counts = new Map();
  for (const color of colors) counts.set(color, (counts.get(color) ?? 0) + 1);
  return [...counts].reduce((best, entry) => (entry[1] > best[1] ? entry : best))[0];
}

// This runs in the page. It lists the words that show in an element, with points that cover each.
function wordsIn(selector) {
  const walker = document.createTreeWalker(document.querySelector(selector), NodeFilter.SHOW_TEXT);
  const found = [];
  while (walker.nextNode()) {
    const { currentNode: node, currentNode: { parentElement: parent } } = walker;
    const range = new Range();
    range.selectNode(node);
    const shown = range.getBoundingClientRect();
    if (!node.data.trim() || shown.width === 0 || parent.closest(":disabled, .sr-only")) continue;

    // A wall's name may be turned, and then its upright box takes in the wall too.
    const [box, turn] = parent.getBBox ? [parent.getBBox(), parent.getScreenCTM()] : [shown];
    const points = [];
    for (let x = box.x; x < box.x + box.width; x += 0.5) {
      for (let y = box.y + 1; y < box.y + box.height - 1; y += 0.5) {
        const point = new DOMPoint(x, y).matrixTransform(turn);
        points.push([point.x, point.y]);
      }
    }
    found.push({ words: node.data, points });
  }
  return found;
}

function check(page, isRight, complaint) {
  if (isRight) return;
  console.error(`In the ${page.media["prefers-color-scheme"]} theme, ${complaint}`);
  process.exitCode = 1;
}

async function checkLegible(page, where, selector) {
  const [picture, found] = [await page.picture(selector), await page.run(wordsIn, selector)];
  check(page, found.length > 0, `there's nothing to read in ${where}`);
  for (const { words, points } of found) {
    const colors = points.map(([x, y]) => picture.at(x, y));
    const ground = commonest(colors);
    const best = Math.max(...[...new Set(colors)].map((color) => contrast(color, ground)));
    check(page, best >= 4.5, `"${words}" in ${where} has a contrast of ${best.toFixed(1)}`);
  }
}

// Any two of these pictures differ, by at least 3 to 1, over at least `area` of the page's pixels.
function checkDistinct(page, what, pictures, area) {
  const states = Object.entries(pictures);
  for (const [index, [name, { colors }]] of states.entries()) {
    for (const [otherName, other] of states.slice(0, index)) {
      const changed = colors.filter((color, at) => color !== other.colors[at] && contrast(color, other.colors[at]) >= 3);
      check(page, changed.length / 4 >= area, `${what} looks the same ${otherName} and ${name}`);
    }
  }
}

async function checkColor(page, what, selector, color) {
  const { colors } = await page.picture(selector);
  check(page, colors.filter((shown) => shown === color).length / 4 >= 100, `${what} has lost its color`);
}

// Pictures of a control as it is now, without the keyboard's focus and with it.
async function looksOf(page, selector, state) {
  await page.blur();
  const unfocused = await page.picture(selector);
  await page.focus(selector);
  const focused = await page.picture(selector);
  await page.blur();
  return { [state]: unfocused, [`${state} with the focus`]: focused };
}

async function checkPressing(page, what, selector) {
  const before = await looksOf(page, selector, "unpressed");
  await page.click(selector);
  checkDistinct(page, what, { ...before, ...(await looksOf(page, selector, "pressed")) }, 40);
}

async function checkRoomButtons(page) {
  const looks = {};
  for (const mark of ["unsolved", "solved"]) {
    await page.enter(1);
    if (mark === "solved") {
      for (const pair of [["Rose", "Plum"], ["Gold", "Rust"], ["Fern", "Blue"]]) await page.tape(...pair);
      await page.fold();
      await checkLegible(page, "a right answer's verdict", "dialog");
      await page.click(".verdict .choices button");
    }
    Object.assign(looks, await looksOf(page, ".rooms button", `${mark} when she's in it`));
    await checkLegible(page, "room 1", ".game");
    await page.enter(8);
    Object.assign(looks, await looksOf(page, ".rooms button", mark));
  }
  checkDistinct(page, "room 1's button", looks, 10);
}

async function checkEveryWall(page) {
  for (let room = 1; room <= 9; room++) {
    await page.enter(room);
    await checkLegible(page, `room ${room}'s plan`, ".plan");
    const names = await page.run(() => [...document.querySelectorAll(".wall")].map((wall) => wall.ariaLabel));
    for (const [index, name] of names.entries()) {
      if (index === 1) await checkPressing(page, `${name} of room ${room}`, labeled(name));
      else await page.click(labeled(name));
      await checkLegible(page, `room ${room}'s plan with ${name} picked`, ".plan");
      await page.click(labeled(name));
    }
  }
}

async function checkColors(page) {
  for (const color of [0xf0268c, 0x00b4d8, 0x7ac70c, 0x7b3ff2, 0xff7b00]) {
    await checkColor(page, "the drop", ".drop", color);
    await page.click(labeled("Throw paint"));
  }
  await checkColor(page, "tape A", ".tape-chip", 0xc42847);
}

async function checkWorkshopAndDialogs(page) {
  await checkPressing(page, "Build a room", ".new-rooms button");
  await checkPressing(page, "a floor's button", labeled("Room 2's floor"));
  await page.tape("Rose", "Gold");
  await page.click(labeled("Room 3's floor"));
  await checkPressing(page, "a spare tape", labeled("Use tape B next"));
  await checkLegible(page, "the workshop", ".game");
  await page.tape("Rose", "Fern");
  await page.click(".workshop .primary");
  for (const opener of [".new-rooms :nth-child(2)", ".new-rooms :nth-child(3)", ".masthead > button"]) {
    await page.click(opener);
    await checkLegible(page, "a dialog", "dialog");
    await page.click("dialog .choices button");
  }
}

await Promise.all(["dark", "light"].map((theme) => {
  const media = { "forced-colors": "active", "prefers-color-scheme": theme, "prefers-reduced-motion": "reduce" };
  return withPage({ media }, async (page) => {
    for (const checkPart of [checkRoomButtons, checkEveryWall, checkColors, checkWorkshopAndDialogs]) await checkPart(page);
  });
}));
