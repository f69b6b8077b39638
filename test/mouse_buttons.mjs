#!/usr/bin/env node
// Presses each mouse button on a cell of the chart. A page test can only press the right button in
// the middle of an element, so this drives Chromium.
import { setTimeout as sleep } from "node:timers/promises";
import { expectSoon, withTab } from "./support/chromium.mjs";

// These two run in the page.

function cellPoint(year, age) {
  const { x, y, width, height } = document.querySelector("#chart").getBoundingClientRect();
  return { x: x + (year + 0.5) * width / 41, y: y + (15.5 - age) * height * 0.68 / 16 };
}

function readPage() {
  const [year, card] = [".stage h2", ".trace h2"].map(it => document.querySelector(it)?.textContent);
  return { year, card, isFollowed: document.querySelector("[aria-label='Stop following']") !== null };
}

await withTab(async ({ address, tab, run }) => {
  await tab("Emulation.setDeviceMetricsOverride", { width: 1280, height: 800, deviceScaleFactor: 1, mobile: false });
  await tab("Page.navigate", { url: address });
  await expectSoon(() => run(() => document.querySelector("#chart") !== null), true, "the page loaded");
  await run(() => document.querySelector("[aria-label='Winter 1']").click());
  const cell = await run(cellPoint, 4, 3);
  await tab("Input.dispatchMouseEvent", { type: "mouseMoved", ...cell });

  const card = "24 missing at age 3";
  for (const [button, expected] of [
    ["right", { year: "Year 0", card, isFollowed: false }],
    ["left", { year: "Year 4", card, isFollowed: true }],
  ]) {
    for (const type of ["mousePressed", "mouseReleased"]) {
      await tab("Input.dispatchMouseEvent", { type, ...cell, button, clickCount: 1 });
    }

    // The right button should change nothing, so the page is given time to go wrong.
    await sleep(1000);
    await expectSoon(() => run(readPage), expected, `after the ${button} button`);
  }
});
