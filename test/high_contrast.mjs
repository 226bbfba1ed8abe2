#!/usr/bin/env node
// In a dark high-contrast theme and a light one, she can read the page and tell its states apart.
// It goes by the screen's pixels, since the theme replaces some of a style sheet's colors and not
// others.
import { labeled, withPage } from "./support/chromium.mjs";

function luminance(color) {
  const [red, green, blue] = [16, 8, 0]
    .map((shift) => ((color >> shift) & 255) / 255)
    .map((value) => (value <= 0.04045 ? value / 12.92 : ((value + 0.055) / 1.055) ** 2.4));
  return 0.2126 * red + 0.7152 * green + 0.0722 * blue;
}

function contrast(one, other) {
  const [dark, light] = [luminance(one), luminance(other)].sort((a, b) => a - b);
  return (light + 0.05) / (dark + 0.05);
}

function commonest(colors) {
  const counts = new Map();
  for (const color of colors) counts.set(color, (counts.get(color) ?? 0) + 1);
  return [...counts].reduce((best, entry) => (entry[1] > best[1] ? entry : best))[0];
}

// This runs in the page. It lists the words that show in an element, with points that cover each.
function wordsIn(selector) {
  const walker = document.createTreeWalker(document.querySelector(selector), NodeFilter.SHOW_TEXT);
  const found = [];
  while (walker.nextNode()) {
    const { currentNode: node, currentNode: { parentElement: parent } } = walker;
    const range = new Range();
    range.selectNode(node);
    const shown = range.getBoundingClientRect();
    if (!node.data.trim() || shown.width === 0 || parent.closest(":disabled, .sr-only")) continue;

    // A wall's name may be turned, and then its upright box takes in the wall too.
    const [box, turn] = parent.getBBox ? [parent.getBBox(), parent.getScreenCTM()] : [shown];
    const points = [];
    for (let x = box.x; x < box.x + box.width; x += 0.5) {
      for (let y = box.y + 1; y < box.y + box.height - 1; y += 0.5) {
        const point = new DOMPoint(x, y).matrixTransform(turn);
        points.push([point.x, point.y]);
      }
    }
    found.push({ words: node.data, points });
  }
  return found;
}

let theme;

function check(isRight, complaint) {
  if (isRight) return;
  console.error(`In the ${theme} theme, ${complaint}`);
  process.exitCode = 1;
}

async function checkLegible(page, where, selector) {
  const [picture, found] = [await page.picture(selector), await page.run(wordsIn, selector)];
  check(found.length > 0, `there's nothing to read in ${where}`);
  for (const { words, points } of found) {
    const colors = points.map(([x, y]) => picture.at(x, y));
    const ground = commonest(colors);
    const best = Math.max(...[...new Set(colors)].map((color) => contrast(color, ground)));
    check(best >= 4.5, `"${words}" in ${where} has a contrast of ${best.toFixed(1)}`);
  }
}

// Any two of these pictures differ, by at least 3 to 1, over at least `area` of the page's pixels.
function checkDistinct(what, pictures, area) {
  const states = Object.entries(pictures);
  for (const [index, [name, { colors }]] of states.entries()) {
    for (const [otherName, other] of states.slice(0, index)) {
      const changed = colors.filter((color, at) => color !== other.colors[at] && contrast(color, other.colors[at]) >= 3);
      check(changed.length / 4 >= area, `${what} looks the same ${otherName} and ${name}`);
    }
  }
}

async function checkColor(page, what, selector, color) {
  const { colors } = await page.picture(selector);
  check(colors.filter((shown) => shown === color).length / 4 >= 100, `${what} has lost its color`);
}

async function solveFirstRoomAndPickInEighth(page) {
  const firstButton = () => page.picture(".rooms button");
  const unsolvedAndCurrent = await firstButton();
  await page.enter(2);
  const unsolved = await firstButton();
  await page.enter(1);
  for (const pair of [["Rose", "Plum"], ["Gold", "Rust"], ["Fern", "Blue"]]) await page.tape(...pair);
  await page.fold();
  await page.click(".verdict .choices button");
  await page.enter(8);
  checkDistinct("room 1's button", { unsolved, "when she's in it": unsolvedAndCurrent, solved: await firstButton() }, 10);

  const bare = await page.picture(labeled("Wall 2"));
  await page.click(labeled("Wall 2"));
  checkDistinct("Wall 2", { bare, picked: await page.picture(labeled("Wall 2")) }, 100);
  await checkLegible(page, "room 8's plan", ".plan");
  await checkColor(page, "the drop", ".drop", 0xf0268c);
}

for (theme of ["dark", "light"]) {
  const media = { "forced-colors": "active", "prefers-color-scheme": theme, "prefers-reduced-motion": "reduce" };
  await withPage({ media }, solveFirstRoomAndPickInEighth);
}
