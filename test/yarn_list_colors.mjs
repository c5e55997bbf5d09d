#!/usr/bin/env node
// The list of yarn is dark until the lights come up, and light afterward.
import assert from "node:assert/strict";
import { openLoom, waitUntil } from "./chromium.mjs";

// This runs in the page, at every frame, since the room is only dark for two seconds.
function noteColors() {
  const pen = new OffscreenCanvas(1, 1).getContext("2d");
  const colorOf = (part) => {
    pen.reset();
    pen.fillStyle = getComputedStyle(part).backgroundColor;
    pen.fillRect(0, 0, 1, 1);
    return [...pen.getImageData(0, 0, 1, 1).data];
  };

  const room = document.querySelector(".studio.dark") ? "dark" : "light";
  if (document.querySelector(".yarn[aria-pressed=true]")) {
    colors[room] = [...document.querySelectorAll(".scroller, th, td")].map(colorOf);
  } else {
    document.querySelector(".yarn")?.click();
  }
  requestAnimationFrame(noteColors);
}

const loom = await openLoom([], { isStill: false });
await loom.evaluate(`colors = {}; (${noteColors})(); document.querySelector(".main-step").click()`);
await waitUntil("the lights come up", () => loom.evaluate(`"light" in colors`));
for (const room of ["dark", "light"]) {
  const [space, ...cells] = await loom.evaluate(`colors.${room}`);
  assert.deepEqual(space, cells[0], `in the ${room}, the list is ${cells[0]} above and ${space} below`);
  for (const color of cells) {
    assert.equal(color[1] > 128, room === "light", `in the ${room}, a cell is ${color}`);
  }
}
await loom.kill();
