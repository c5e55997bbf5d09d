#!/usr/bin/env node
// The painting, the limit and the place outlast a browser that's killed soon after they change.
import { setTimeout as sleep } from "node:timers/promises";
import { openLoom, waitUntil } from "./chromium.mjs";

// These crossings are in the lighthouse's blue beam.
const [row, warps] = [59, [5, 13]];

async function isRed(loom, warp) {
  const pixel = `stage.getContext("2d").getImageData(${116 + 24 * warp}, ${1344 - 16 * row}, 1, 1)`;
  const [red, , blue] = await loom.evaluate(`[...${pixel}.data]`);
  return red > blue;
}

// Chromium writes localStorage to disk five seconds after a first change, and then once a minute.
const before = await openLoom();
await before.dab(warps[0], row);
await sleep(7000);
await before.dab(warps[1], row);
await before.evaluate(`limit.value = 9; limit.dispatchEvent(new Event("input", { bubbles: true }))`);
await waitUntil("the last stroke shows", () => isRed(before, warps[1]));
await before.press("Weave along");
await before.press("Next row");
await sleep(5000);
await before.kill();

const after = await openLoom();
for (const warp of warps) {
  await waitUntil(`the stroke at warp ${warp} was kept`, () => isRed(after, warp));
}
await waitUntil("the limit was kept", () => after.evaluate(`limit.value === "9"`));
await after.press("Weave along");
await waitUntil("the place was kept", () => after.evaluate(`window.row?.value === "2"`));
await after.kill();
