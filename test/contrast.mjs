#!/usr/bin/env node
// The page in light and dark contrast themes. It's a script, since a page test can't force colors.
import { withPage } from "./support/chromium.mjs";

function expect(isTrue, message) {
  if (isTrue) return;
  console.error(message);
  process.exitCode = 1;
}

// In the page: one property of the style of each element that matches.
function styles(selector, property) {
  return [...document.querySelectorAll(selector)].map(it => getComputedStyle(it)[property]);
}

// In the page: each piece of text that shows inside this element, its contrast from 1 to 21, and
// how light the paper behind it is.
function contrasts(selector) {
  const parts = color => color.match(/[\d.]+/g).map(Number);
  const over = ([red, green, blue, opacity = 1], under) =>
    [red, green, blue].map((part, at) => part * opacity + under[at] * (1 - opacity));
  const behind = element => element
    ? over(parts(getComputedStyle(element).backgroundColor), behind(element.parentElement))
    : [128, 128, 128];
  const linear = part => (part <= 10 ? part / 3295 : ((part / 255 + 0.055) / 1.055) ** 2.4);
  const light = ([red, green, blue]) =>
    0.2126 * linear(red) + 0.7152 * linear(green) + 0.0722 * linear(blue) + 0.05;
  const hasText = it => [...it.childNodes].some(node => node.nodeType === 3 && node.data.trim());

  return [...document.querySelectorAll(`${selector} *`)]
    .filter(it => hasText(it) && it.checkVisibility({ visibilityProperty: true }))
    .filter(it => !it.closest(":disabled"))
    .map(it => {
      const paper = behind(it);
      const ratio = light(over(parts(getComputedStyle(it).color), paper)) / light(paper);
      return { text: it.textContent, ratio: Math.max(ratio, 1 / ratio), paper: light(paper) };
    });
}

// In the page: a color that's set from the program stands for a kind of speck or ice. These are the
// ones that aren't shown. A stage that has melted away never has one.
function lostColors() {
  const pen = new OffscreenCanvas(1, 1).getContext("2d");
  const inHex = color => Object.assign(pen, { fillStyle: color }).fillStyle;
  return [...document.querySelectorAll("[style]:not(.gone)")].flatMap(it => {
    const meant = it.style.backgroundColor || it.style.getPropertyValue("--ice");
    return meant && inHex(meant) !== inHex(getComputedStyle(it).backgroundColor) ? [meant] : [];
  });
}

const isOpaque = color => color.startsWith("rgb(");
const themed = theme => ({ "forced-colors": "active", "prefers-color-scheme": theme });
const toTheStone = ["Follow a droplet that becomes hail", "Skip to the end", "Cut it open"];

// These are droplets, rain, snow, graupel and hail.
const speckColors = [
  "rgb(159, 220, 255)",
  "rgb(91, 155, 255)",
  "rgb(255, 255, 255)",
  "rgb(220, 180, 255)",
  "rgb(255, 230, 128)",
];

async function checkFourthStage(page, theme) {
  await page.open(1280, 800, themed(theme));
  const dots = await page.run(styles, ".legend .dot", "backgroundColor");
  expect(`${dots}` === `${speckColors}`, `${theme}: the legend's dots are ${dots}`);

  for (const name of [...toTheStone, "stage-3"]) await page.press(name);
  const [paper] = await page.run(styles, "dialog", "backgroundColor");
  expect(isOpaque(paper), `${theme}: the panel shows through the cut stone`);
  const row = await page.run(contrasts, "#stage-3");
  for (const words of ["Frost", "282 µm thick"]) {
    const { ratio } = row.find(it => it.text === words);
    expect(ratio >= 7, `${theme}: "${words}" has a contrast of ${ratio.toFixed(1)}`);
  }
}

async function checkScreen(page, where) {
  const lost = await page.run(lostColors);
  expect(lost.length === 0, `${where}: these colors have been lost: ${lost}`);
  const crosshair = await page.run(styles, ".crosshair", "backgroundImage");
  expect(!crosshair.includes("none"), `${where}: the crosshair has gone`);

  const papers = await page.run(styles, "dialog[open]", "backgroundColor");
  expect(papers.every(isOpaque), `${where}: a dialog is see-through`);
  for (const { text, ratio } of await page.run(contrasts, papers.length ? "dialog" : "main")) {
    expect(ratio >= 4.5, `${where}: "${text}" has a contrast of ${ratio.toFixed(1)}`);
  }

  // The chosen row's background stands out from the others'.
  const chosen = (await page.run(contrasts, ".record [aria-pressed=true]")).at(-1);
  const other = (await page.run(contrasts, ".record [aria-pressed=false]")).at(-1);
  if (chosen) {
    const ratio = Math.max(chosen.paper / other.paper, other.paper / chosen.paper);
    expect(ratio >= 3, `${where}: the chosen row has a contrast of ${ratio.toFixed(1)}`);
  }
}

// Goes through each screen and dialog, and chooses every stage.
async function checkEveryScreen(page, theme, width) {
  await page.open(width, 800, themed(theme));
  await checkScreen(page, `${theme}, ${width} wide, at first`);
  const stages = Array.from({ length: 10 }, (_, at) => `stage-${at}`);
  for (const name of ["Change the storm", "Cancel", ...toTheStone, ...stages]) {
    await page.press(name);
    await checkScreen(page, `${theme}, ${width} wide, after "${name}"`);
  }
}

await withPage(async page => {
  for (const theme of ["light", "dark"]) {
    await checkFourthStage(page, theme);
    for (const width of [1280, 390]) await checkEveryScreen(page, theme, width);
  }
});
