#!/usr/bin/env node
// Quick clicks paint if they begin on the loom, and never if they begin on a button.
import assert from "node:assert/strict";
import { openLoom } from "./chromium.mjs";

// This runs in the page. It stands for any button that lies over the loom and goes when it's used,
// even one that keeps its events to itself.
function addButton({ x, y }, goesAt) {
  const button = document.body.appendChild(document.createElement("button"));
  Object.assign(button.style, { position: "fixed", left: `${x - 10}px`, top: `${y - 10}px`, zIndex: 9 });
  for (const type of ["pointerdown", "mousedown", "click"]) {
    button.addEventListener(type, (event) => {
      event.stopPropagation();
      if (type === goesAt) button.remove();
    });
  }
}

const loom = await openLoom();
const { mouse } = loom;
for (const label of ["Start from", "Plain cloth"]) await loom.press(label);
const [from, to] = [await loom.pointOf(30, 10), await loom.pointOf(35, 10)];

// The last of the clicks is held, and dragged.
async function clickAndDrag(clicks) {
  for (let clickCount = 1; clickCount < clicks; clickCount++) await mouse.click(from, { clickCount });
  await mouse.down(from, { clickCount: clicks });
  await mouse.drag(to);
  await mouse.up(to, { clickCount: clicks });
}

for (const [tool, painted] of Object.entries({ Brush: 40, Line: 40, Box: 6, Oval: 6, Fill: 4608 })) {
  await loom.press(tool);
  for (const [clicks, goesAt] of [[2, "click"], [3, "click"], [2, "mousedown"]]) {
    await loom.evaluate(`(${addButton})(${JSON.stringify(from)}, "${goesAt}")`);
    await clickAndDrag(clicks);
    assert.equal(await loom.redCount(), 0, `${tool} painted, by ${clicks} clicks that began on a button`);

    await clickAndDrag(clicks);
    assert.equal(await loom.redCount(), painted, `${tool}, by ${clicks} clicks that began on the loom`);
    for (let undos = 0; undos < clicks && (await loom.redCount()) > 0; undos++) await loom.press("Undo");
  }
}
await loom.kill();
