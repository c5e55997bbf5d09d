#!/usr/bin/env node
// A page test has no pen, and can't drag with the mouse's right or middle button.
import assert from "node:assert/strict";
import { openLoom } from "./chromium.mjs";

const loom = await openLoom();
const { mouse } = loom;
await loom.resize(1280, 800);
for (const label of ["Start from", "Plain cloth"]) await loom.press(label);
const [from, to, past] = [await loom.pointOf(30, 10), await loom.pointOf(35, 10), await loom.pointOf(50, 40)];

for (const [button, buttons] of [["right", 2], ["middle", 4]]) {
  await mouse.down(from, { button, buttons });
  await mouse.drag(to, { button, buttons });
  await mouse.up(to, { button });
  await mouse.hover(past);
  assert.equal(await loom.redCount(), 0, `the red crossings after a drag with the ${button} button`);
}

// Chromium chooses the pen's id, so this listens for it.
await loom.evaluate(`stage.addEventListener("pointerdown", (event) => (window.penId = event.pointerId))`);
const interrupt = () =>
  loom.evaluate(`stage.dispatchEvent(new PointerEvent("pointercancel", { pointerId: penId, pointerType: "pen", bubbles: true }))`);

const pen = { pointerType: "pen" };
const endings = [
  ["is lifted", () => mouse.up(to, pen), 40],
  ["is lifted unheard", () => {}, 40],
  ["is interrupted", interrupt, 0],
];
for (const [ending, end, painted] of endings) {
  await mouse.down(from, pen);
  await mouse.drag(to, pen);
  await end();
  await mouse.hover(past, pen);
  assert.equal(await loom.redCount(), painted, `the red crossings after a pen ${ending}`);
  if (painted > 0) await loom.press("Undo");
  assert.equal(await loom.redCount(), 0);
}
await loom.kill();
