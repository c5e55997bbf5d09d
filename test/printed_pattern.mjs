#!/usr/bin/env node
// A page test can't split the print into sheets, or see that the browser was asked to print.
import assert from "node:assert/strict";
import { openLoom, waitUntil } from "./chromium.mjs";

const loom = await openLoom(["--force-dark-mode"]);
await loom.press("Weave along");
await loom.evaluate("prints = 0; print = () => (prints += 1)");
await loom.press("Print the pattern");
await waitUntil("the browser prints once", () => loom.evaluate("prints === 1"));

async function countSheets(paper) {
  const pdf = await loom.pdf(paper);
  return pdf.toString("latin1").match(/\/Type \/Page\b/g).length;
}

// These are Letter, A4, A5 and Letter on its side, in inches.
const papers = [
  {},
  { paperWidth: 8.27, paperHeight: 11.69 },
  { paperWidth: 5.83, paperHeight: 8.27 },
  { landscape: true },
];
const setChart = (display) => loom.evaluate(`document.querySelector(".chart").style.display = "${display}"`);
for (const paper of papers) {
  const withChart = await countSheets(paper);
  await setChart("none");
  const withoutChart = await countSheets(paper);
  await setChart("");
  assert.ok(withoutChart > 3, "the directions run on over several sheets");
  assert.equal(withChart - withoutChart, 1, `the chart takes one sheet of ${JSON.stringify(paper)}`);
}

await loom.usePrintStyles();
for (const part of ["html", "body", ".studio", ".printout"]) {
  const color = `getComputedStyle(document.querySelector("${part}")).backgroundColor`;
  await waitUntil(`${part} is white`, () => loom.evaluate(`${color} === "rgb(255, 255, 255)"`));
}
await loom.kill();
