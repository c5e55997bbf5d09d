#!/usr/bin/env node
// The space below a short list of yarn matches its rows, before the lights come up and after.
import assert from "node:assert/strict";
import { openLoom, waitUntil } from "./chromium.mjs";

const loom = await openLoom([], { isStill: false });

// The room is only dark for two seconds, so the page notes the colors itself, at every frame.
await loom.evaluate(`
  colors = {};
  (function look() {
    const parts = document.querySelectorAll(".scroller, .scroller th:first-child");
    const room = document.querySelector(".studio.dark") ? "dark" : "light";
    if (parts.length > 0) colors[room] = [...parts].map((it) => getComputedStyle(it).backgroundColor);
    requestAnimationFrame(look);
  })();
  document.querySelector(".main-step").click();
`);

await waitUntil("the lights come up", () => loom.evaluate(`"light" in colors`));
for (const room of ["dark", "light"]) {
  const [space, heading] = await loom.evaluate(`colors.${room}`);
  assert.equal(space, heading, `in the ${room}, the list is ${heading} above and ${space} below`);
}
await loom.kill();
