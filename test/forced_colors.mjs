#!/usr/bin/env node
// In a high-contrast theme, yarns keep their colors, and whatever is picked is plain to see.
// A page test can't force colors, or read any pixels but a canvas's.
import assert from "node:assert/strict";
import { openLoom, waitUntil } from "./chromium.mjs";

// This runs in the page. It measures each match that's in full view, in a picture of the window.
async function measure(png, selector) {
  const picture = await createImageBitmap(new Blob([Uint8Array.from(atob(png), (it) => it.charCodeAt())]));
  const pen = new OffscreenCanvas(picture.width, picture.height).getContext("2d", { willReadFrequently: true });
  pen.drawImage(picture, 0, 0);

  const linear = (part) => (part <= 10 ? part / 3294 : ((part / 255 + 0.055) / 1.055) ** 2.4);
  const light = ([r, g, b]) => 0.2126 * linear(r) + 0.7152 * linear(g) + 0.0722 * linear(b) + 0.05;
  const contrast = (colors) => Math.max(...colors.map(light)) / Math.min(...colors.map(light));
  const median = (colors) => colors.toSorted((a, b) => light(a) - light(b))[colors.length >> 1];
  function pixels(x, y, width, height) {
    const { data } = pen.getImageData(x, y, width, height);
    return Array.from({ length: data.length / 4 }, (_, index) => [...data.slice(4 * index, 4 * index + 3)]);
  }

  const [wall] = pixels(1, 1, 1, 1);
  return [...document.querySelectorAll(selector)].flatMap((part) => {
    const box = part.getBoundingClientRect();
    const [x, y, radius] = [box.x + box.width / 2, box.y + box.height / 2, part.offsetWidth / 2];
    const control = part.closest("button") ?? part;
    if (![y - 5, y + 5].every((at) => control.contains(document.elementFromPoint(x, at)))) return [];

    // A control's face leaves out its border and its spool.
    const left = (part.querySelector(".spool")?.getBoundingClientRect().right ?? box.x) + 4;
    const face = pixels(left, box.y + 4, box.right - 4 - left, box.height - 8);
    return {
      name: control.ariaLabel ?? control.innerText,
      isPicked: part.matches("[aria-pressed=true], [aria-selected=true]"),
      dye: part.style.backgroundColor.match(/\d+/g)?.map(Number),
      middle: median(pixels(x - 3, y - 3, 6, 6)),
      edge: Math.min(...[x - radius, x + radius].map((side) => contrast(pixels(side - 2, y, 4, 1)))),
      ring: contrast([wall, ...pixels(x + radius + 2, y, 4, 1)]),
      ink: contrast(face),
      ground: contrast([wall, median(face)]),
    };
  });
}

const loom = await openLoom();
await loom.resize(1280, 800);
const faults = [];

async function look(selector) {
  await waitUntil(`${selector} shows`, () => loom.evaluate(`!!document.querySelector("${selector}")`));
  await waitUntil("the colors settle", () => loom.evaluate("document.getAnimations().length === 0"));
  return loom.evaluate(`(${measure})("${await loom.screenshot()}", "${selector}")`);
}

// The contrasts are WCAG's, of 3 for a shape and 4.5 for words.
for (const scheme of ["dark", "light"]) {
  const expect = (isTrue, fault) => isTrue || faults.push(`in the ${scheme} theme, ${fault}`);

  // This finds the yarns and buttons for itself, so it covers any that are added.
  async function expectClear(leastYarns, picks) {
    const yarns = await look("[style*=background-color]");
    assert.ok(yarns.length >= leastYarns, `${yarns.length} yarns are in view`);
    for (const { name, dye, middle, edge } of yarns) {
      // Shading takes wool a little way from its dye.
      expect(dye.every((part, index) => Math.abs(part - middle[index]) <= 25), `${name} shows as ${middle}`);
      expect(edge >= 3, `${name} has no edge`);
    }

    const buttons = await look("button:enabled");
    assert.equal(buttons.filter((it) => it.isPicked).length, picks);
    for (const { name, isPicked, ink, ground } of buttons) {
      expect(ink >= 4.5, `${name} is blank or hard to read`);
      expect(ground >= 3 === isPicked, `${name} ${isPicked ? "doesn't stand out" : "looks picked"}`);
    }
  }

  await loom.forceColors(scheme);
  await loom.reload();
  await expectClear(12, 2);
  const ringed = (await look(".ball")).filter((it) => it.ring >= 3).map((it) => it.name);
  expect(ringed.join() === "Madder red", `the yarns with a ring are ${ringed}`);

  // The widths are dimmed for a tool that has none.
  await loom.press("Box");
  for (const { name, ink } of await look("button:has(.dab)")) expect(ink >= 1.5, `${name} has no dot`);

  await loom.press("Cut it down");
  for (const list of ["By color", "By bobbin"]) {
    await loom.press(list);
    await look(".yarn");
    await loom.mouse.click(await loom.middleOf(".yarn"));
    await expectClear(12, 2);
  }

  await loom.weaveAlong(34);
  await loom.mouse.click(await loom.middleOf(".steps li:nth-child(2)"));
  await expectClear(6, 1);
}

assert.deepEqual(faults, []);
await loom.kill();
