// Drives the built page in a real Chromium, for what a page test can't cause or can't see.
import { spawn, spawnSync } from "node:child_process";
import { once } from "node:events";
import fs from "node:fs";
import http from "node:http";
import os from "node:os";
import path from "node:path";
import { setTimeout as sleep } from "node:timers/promises";

const program = process.env.CHROME_PATH ?? process.env.CHROME ?? "chromium";
if (spawnSync(program, ["--version"]).error) throw new Error("Chromium wasn't found: set CHROME_PATH");

const contentTypes = { ".html": "text/html", ".js": "text/javascript", ".css": "text/css" };
const server = http.createServer((request, response) => {
  const file = path.join(process.env.SITE, request.url === "/" ? "index.html" : request.url);
  fs.readFile(file, (error, body) => {
    const type = contentTypes[path.extname(file)] ?? "application/octet-stream";
    response.writeHead(error ? 404 : 200, { "content-type": type }).end(body);
  });
});
await once(server.listen(0, "127.0.0.1").unref(), "listening");

// Every browser that one script opens has the same profile, and so the same storage.
const profile = fs.mkdtempSync(path.join(os.tmpdir(), "loom-"));
const running = new Set();
process.on("exit", () => {
  for (const browser of running) process.kill(-browser.pid, "SIGKILL");
  fs.rmSync(profile, { recursive: true, force: true, maxRetries: 10 });
});
setTimeout(() => {
  throw new Error("this script has hung");
}, 180_000).unref();

export async function waitUntil(what, isTrue) {
  const deadline = Date.now() + 30_000;
  while (!(await isTrue())) {
    if (Date.now() > deadline) throw new Error(`expected that ${what}`);
    await sleep(200);
  }
}

// Gives a function that sends a command of the DevTools protocol, and waits for its answer.
function connect(browser) {
  const waiting = [];
  let unread = "";
  browser.stdio[4].setEncoding("utf8").on("data", (text) => {
    const messages = (unread + text).split("\0");
    unread = messages.pop();
    for (const { id, result } of messages.map((it) => JSON.parse(it))) waiting[id]?.(result);
  });

  // Killing the browser breaks its pipes.
  for (const pipe of browser.stdio.slice(3)) pipe.on("error", () => {});
  return (method, params, sessionId) =>
    new Promise((resolve) => {
      const id = waiting.push(resolve) - 1;
      browser.stdio[3].write(`${JSON.stringify({ id, method, params, sessionId })}\0`);
    });
}

// With reduced motion, strokes are woven at once.
export async function openLoom(extraFlags = [], { isStill = true } = {}) {
  const flags = [
    "--headless",
    "--remote-debugging-pipe",
    "--disable-background-networking",
    "--window-size=1280,900",
    ...(isStill ? ["--force-prefers-reduced-motion"] : []),
    `--user-data-dir=${profile}`,
    // Chromium's own sandbox doesn't start for root.
    ...(process.getuid() === 0 ? ["--no-sandbox"] : []),
    ...extraFlags,
  ];
  const stdio = ["ignore", "ignore", "ignore", "pipe", "pipe"];
  const browser = spawn(program, flags, { detached: true, stdio });
  running.add(browser);

  const send = connect(browser);
  const url = `http://127.0.0.1:${server.address().port}/`;
  const { targetId } = await send("Target.createTarget", { url });
  const { sessionId } = await send("Target.attachToTarget", { targetId, flatten: true });
  const evaluate = async (expression) =>
    (await send("Runtime.evaluate", { expression, returnByValue: true, awaitPromise: true }, sessionId))?.result.value;
  await waitUntil("the page opens", () => evaluate("!!window.stage"));

  // The middle of a crossing, in the window. As in gestures.tests, warps and rows count from 1, and
  // the stage is 900 units wide.
  async function pointOf(warp, row) {
    const box = await evaluate("stage.getBoundingClientRect().toJSON()");
    return { x: box.x + ((60 + 12 * warp) * box.width) / 900, y: box.y + ((672 - 8 * row) * box.width) / 900 };
  }

  async function middleOf(selector) {
    const box = await evaluate(`document.querySelector(${JSON.stringify(selector)}).getBoundingClientRect().toJSON()`);
    return { x: box.x + box.width / 2, y: box.y + box.height / 2 };
  }

  async function press(label) {
    const button = `[...document.querySelectorAll("button")].find((it) => (it.ariaLabel ?? it.innerText) === "${label}")`;
    await waitUntil(`${label} shows`, () => evaluate(`!!${button}`));
    await evaluate(`${button}.click()`);
  }

  // `buttons` has a bit for each button that's held afterward: 1 for the left, and 2 for the right.
  const sendMouse = (type, usual) => (point, options) =>
    send("Input.dispatchMouseEvent", { type, ...point, ...usual, ...options }, sessionId);
  const mouse = {
    down: sendMouse("mousePressed", { button: "left", buttons: 1, clickCount: 1 }),
    drag: sendMouse("mouseMoved", { button: "left", buttons: 1 }),
    up: sendMouse("mouseReleased", { button: "left", buttons: 0, clickCount: 1 }),
    hover: sendMouse("mouseMoved", { button: "none", buttons: 0 }),
    async click(point, options) {
      await mouse.down(point, options);
      await mouse.up(point, options);
    },
  };

  return {
    send,
    evaluate,
    pointOf,
    middleOf,
    press,
    mouse,

    dab: async (warp, row) => mouse.click(await pointOf(warp, row)),

    // How many crossings of the saved painting are madder red.
    redCount: () =>
      evaluate(`Object.entries(localStorage).find(([key]) => key.endsWith("/painting"))[1].split("r").length - 1`),

    // Opens Weave along, and goes to a row.
    async weaveAlong(row) {
      await press("Weave along");
      await waitUntil("the Row field shows", () => evaluate("!!window.row"));
      await evaluate(`row.value = "${row}"; row.dispatchEvent(new Event("change", { bubbles: true }))`);
      await waitUntil(`row ${row} shows`, () => evaluate(`document.body.innerText.includes("Row ${row}, going")`));
    },

    async reload() {
      await evaluate("window.isOld = true; location.reload()");
      await waitUntil("the page opens again", () => evaluate("!window.isOld && !!window.stage"));
    },

    async screenshot() {
      return (await send("Page.captureScreenshot", {}, sessionId))?.data;
    },

    async pdf(paper) {
      return Buffer.from((await send("Page.printToPDF", paper, sessionId)).data, "base64");
    },

    resize: (width, height) =>
      send("Emulation.setDeviceMetricsOverride", { width, height, deviceScaleFactor: 1, mobile: false }, sessionId),

    usePrintStyles: () => send("Emulation.setEmulatedMedia", { media: "print" }, sessionId),

    forceColors(scheme) {
      const features = [{ name: "forced-colors", value: "active" }, { name: "prefers-color-scheme", value: scheme }];
      return send("Emulation.setEmulatedMedia", { features }, sessionId);
    },

    async kill() {
      running.delete(browser);
      process.kill(-browser.pid, "SIGKILL");
      await once(browser, "exit");
    },
  };
}
