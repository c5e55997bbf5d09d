#!/usr/bin/env node
// The mouse paints only while its button is held. A page test can't leave out a release.
import assert from "node:assert/strict";
import { openLoom } from "./chromium.mjs";

const loom = await openLoom();
const { mouse } = loom;
await loom.resize(1280, 800);
for (const label of ["Start from", "Plain cloth"]) await loom.press(label);
const [from, to] = [await loom.pointOf(29, 9), await loom.pointOf(34, 9)];
const [past, far] = [await loom.pointOf(49, 39), await loom.pointOf(19, 59)];

async function dragAndWander() {
  await mouse.down(from);
  await mouse.drag(to);
  for (const point of [past, far]) await mouse.hover(point);
}

async function expectRed(count, when) {
  assert.equal(await loom.redCount(), count, `the red crossings ${when}`);
}

await dragAndWander();
await mouse.click(far);
await expectRed(55, "after a click");
for (const count of [40, 0]) {
  await loom.press("Undo");
  await expectRed(count, "after an Undo");
}

await dragAndWander();
await expectRed(40, "before a reload");
await loom.reload();
await expectRed(40, "after a reload");
await loom.kill();
