#!/usr/bin/env node
// The mouse paints only while its button is held. A page test can't leave out a release.
import assert from "node:assert/strict";
import { openLoom } from "./chromium.mjs";

const loom = await openLoom();
const { mouse } = loom;
await loom.resize(1280, 800);
for (const label of ["Start from", "Plain cloth"]) await loom.press(label);
const [from, to] = [await loom.pointOf(30, 10), await loom.pointOf(35, 10)];
const [past, far] = [await loom.pointOf(50, 40), await loom.pointOf(20, 60)];

async function dragAndWander() {
  await mouse.down(from);
  await mouse.drag(to);
  for (const point of [past, far]) await mouse.hover(point);
}

async function expectRed(count, when) {
  assert.equal(await loom.redCount(), count, `the red crossings ${when}`);
}

// Whatever the page hears next, each tool has to paint what it does when the release is heard.
const outside = await loom.middleOf("h1");
const right = { button: "right", buttons: 2 };
const sequels = {
  "a move over the loom": () => mouse.hover(past),
  "a move off the loom": () => mouse.hover(outside),
  "a move with only the right button": () => mouse.drag(past, right),
  "a right click": () => mouse.down(past, right).then(() => mouse.up(past, { button: "right" })),
  async "a release while the right button is held"() {
    await mouse.down(to, { ...right, buttons: 3 });
    await mouse.up(to, { buttons: 2 });
    await mouse.drag(past, right);
  },
  async "a drag onto the loom"() {
    await mouse.down(outside);
    await mouse.drag(past);
    await mouse.up(past);
  },

  // A browser may say this as it opens its menu. The mouse's id is 1 in Chromium.
  "a pointercancel": () =>
    loom.evaluate(`stage.dispatchEvent(new PointerEvent("pointercancel", { pointerId: 1, pointerType: "mouse", bubbles: true }))`),
};

for (const [tool, painted] of Object.entries({ Fill: 4608, Oval: 6, Box: 6, Line: 40, Brush: 40 })) {
  await loom.press(tool);
  for (const [name, sequel] of Object.entries(sequels)) {
    await mouse.down(from);
    await mouse.drag(to);
    await sequel();
    await expectRed(painted, `of ${tool}, after ${name}`);
    await mouse.hover(far);
    await loom.press("Undo");
    await expectRed(0, `of ${tool}, after ${name} and an Undo`);
  }
}

await dragAndWander();
await mouse.click(far);
await expectRed(55, "after a click");
for (const count of [40, 0]) {
  await loom.press("Undo");
  await expectRed(count, "after an Undo");
}

await dragAndWander();
await expectRed(40, "before a reload");
await loom.reload();
await expectRed(40, "after a reload");

// In a small window, a wheel or a key can scroll the loom under the resting mouse.
await loom.resize(600, 560);
const rest = await loom.pointOf(35, 50);
await mouse.down(await loom.pointOf(30, 50));
await mouse.drag(rest);
await loom.evaluate("scrollBy(0, 150); new Promise((done) => setTimeout(done, 500))");
assert.equal(await loom.evaluate("scrollY"), 150);
await mouse.hover(rest);
await expectRed(80, "after a scroll");
await loom.kill();
