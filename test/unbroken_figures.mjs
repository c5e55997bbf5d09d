#!/usr/bin/env node
// A page test can't see where a step's lines break.
import assert from "node:assert/strict";
import { openLoom } from "./chromium.mjs";

// This runs in the page. It gives each figure in some steps, and how many lines that's drawn on.
function measureFigures(selector) {
  const texts = [...document.querySelectorAll(selector)].flatMap((step) => [...step.childNodes]);
  return texts.flatMap((node) =>
    [...node.textContent.matchAll(/[\d.]+\sm\b|(warps?|bobbin)\s\d+/gi)].map((found) => {
      const range = new Range();
      range.setStart(node, found.index);
      range.setEnd(node, found.index + found[0].length);
      const tops = new Set([...range.getClientRects()].map((box) => box.top));
      return { text: found[0].replace(/\s/, " "), lines: tops.size };
    }),
  );
}

const loom = await openLoom();
await loom.weaveAlong(34);

async function expectUnbroken(selector, width) {
  await loom.resize(width, 800);
  const figures = await loom.evaluate(`(${measureFigures})("${selector}")`);
  for (const text of ["1.97 m", "warp 43", "warps 51", "Bobbin 37"]) {
    assert.ok(figures.some((it) => it.text === text), `${selector} has ${text}`);
  }
  assert.deepEqual(figures.filter((it) => it.lines !== 1), [], `${selector}, at a width of ${width}`);
}

for (const width of [1280, 390, 320]) await expectUnbroken(".step", width);

// These are about the widths of Letter, A4 and A5, inside their margins.
await loom.usePrintStyles();
for (const width of [740, 718, 483]) await expectUnbroken(".all-rows li", width);
await loom.kill();
