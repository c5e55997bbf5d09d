#!/usr/bin/env node
// A browser wipes every canvas when its graphics are reset, as they may be when a laptop wakes.
import { setTimeout as sleep } from "node:timers/promises";
import { openLoom, waitUntil } from "./chromium.mjs";

// These put the canvases on a GPU, which is drawn in software.
const loom = await openLoom([
  "--use-angle=swiftshader",
  "--enable-unsafe-swiftshader",
  "--enable-gpu-rasterization",
  "--ignore-gpu-blocklist",
  "--disable-gpu-process-crash-limit",
]);

async function settledScreen() {
  let screen;
  await waitUntil("the screen settles", async () => {
    const earlier = screen;
    await sleep(1000);
    screen = await loom.screenshot();
    return screen !== undefined && screen === earlier;
  });
  return screen;
}

async function resetGraphics() {
  await loom.evaluate(`wasWiped = false; stage.oncontextrestored = () => (wasWiped = true)`);
  loom.send("Browser.crashGpuProcess");
  await waitUntil("the canvas is wiped", () => loom.evaluate("wasWiped"));
}

const expectScreen = (what, screen) =>
  waitUntil(`${what} looks as it did`, async () => (await loom.screenshot()) === screen);

const takeMainStep = () => loom.evaluate(`document.querySelector(".main-step").click()`);

const onLoom = await settledScreen();
await takeMainStep();
await waitUntil("the work is hanging", () => loom.evaluate(`!!document.querySelector(".light")`));
const hanging = await settledScreen();

// Each screen has to come back whether or not it was the one showing.
await resetGraphics();
await expectScreen("the hanging work", hanging);
await takeMainStep();
await expectScreen("the loom that was out of sight", onLoom);
await resetGraphics();
await expectScreen("the loom", onLoom);
await takeMainStep();
await expectScreen("the front that was out of sight", hanging);

await loom.press("Weave along");
const weavingAlong = await settledScreen();
await resetGraphics();
await expectScreen("Weave along", weavingAlong);
await loom.kill();
