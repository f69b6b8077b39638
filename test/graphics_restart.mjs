#!/usr/bin/env node
// Restarts the browser's graphics under an open lesson. A page test can't, so this drives Chromium.
import { setTimeout as sleep } from "node:timers/promises";
import { expectSoon, withTab } from "./support/chromium.mjs";

// The functions from here to the steps run in the page.

async function openEchoInYear4() {
  const drawn = () => new Promise(requestAnimationFrame);
  async function press(name) {
    const buttons = [...document.querySelectorAll("button")];
    buttons.find(button => (button.ariaLabel ?? button.textContent.trim()) === name).click();
    await drawn();
  }

  async function enter(selector, value) {
    const field = document.querySelector(selector);
    field.value = value;
    field.dispatchEvent(new Event("input", { bubbles: true }));
    await drawn();
  }

  await press("Winter 1");
  await press("Lessons");
  await enter(".lesson-list input", "The echo");
  await press("Save lesson");
  await enter("[aria-label=Year]", "4");
  window.restored = 0;
  addEventListener("contextrestored", () => window.restored += 1, true);
}

// It's read from a screenshot, since reading a canvas's own pixels would take it off the GPU.
async function keepPicture(png) {
  const bytes = Uint8Array.from(atob(png), letter => letter.charCodeAt(0));
  const image = await createImageBitmap(new Blob([bytes]));
  const pen = new OffscreenCanvas(image.width, image.height).getContext("2d", { willReadFrequently: true });
  pen.drawImage(image, 0, 0);
  window.picture = pen.getImageData(0, 0, image.width, image.height);
}

// How many pixels are plainly not what they were at first. A slight change is allowed, since edges
// are smoothed differently once Chromium has given up on the GPU.
function changedPixels() {
  const [now, first] = [window.picture.data, window.firstPicture.data];
  let changed = 0;
  for (let at = 0; at < first.length; at += 4) {
    if ([0, 1, 2].some(part => Math.abs(now[at + part] - first[at + part]) > 96)) changed += 1;
  }

  return changed;
}

// Looks at the body of the animal in each place of the pyramid, whose widest row is 24.
function readPage() {
  const { width, height } = document.querySelector("#pyramid").getBoundingClientRect();
  const seen = { living: 0, pale: 0 };
  for (let age = 0; age <= 15; age++) {
    for (let place = -23.5; place < 24; place++) {
      const x = width / 2 + Math.sign(place) * 17 + place * (width / 2 - 100) / 24;
      const y = height * (0.89 - 0.05 * age) - 7.5;
      const at = 4 * (Math.round(y) * window.picture.width + Math.round(x));
      const [red, green, blue] = window.picture.data.slice(at, at + 3);
      if (green < 150 && red > green) seen.living += 1;
      if (red > 205 && blue > 245) seen.pale += 1;
    }
  }

  const [lesson, year] = [".lesson h2", ".stage h2"].map(it => document.querySelector(it).textContent);
  return { lesson, year, ...seen };
}

await withTab(async ({ address, browser, tab, run }) => {
  const resize = (width, height) =>
    tab("Emulation.setDeviceMetricsOverride", { width, height, deviceScaleFactor: 1, mobile: false });

  async function look() {
    await run(keepPicture, (await tab("Page.captureScreenshot")).data);
    return run(readPage);
  }

  async function restartGraphics(meanwhile) {
    await run(() => window.restored = 0);
    await browser("Browser.crashGpuProcess");
    await meanwhile();
    await expectSoon(() => run(() => window.restored >= 2), true, "both canvases were restored");
  }

  await resize(1280, 800);
  await tab("Emulation.setEmulatedMedia", { features: [{ name: "prefers-reduced-motion", value: "reduce" }] });
  await tab("Page.navigate", { url: address });
  await expectSoon(() => run(() => document.querySelector("#pyramid") !== null), true, "the page loaded");
  await run(openEchoInYear4);

  const whole = { lesson: "The echo", year: "Year 4", living: 241, pale: 80 };
  await expectSoon(look, whole, "at first");
  await run(() => { window.firstPicture = window.picture });

  const compare = async () => ({ ...await look(), changed: await run(changedPixels) });

  async function resizeAndBack() {
    for (const width of [700, 1000, 1280]) {
      await resize(width, 800);
      await sleep(150);
    }
  }

  async function hideForAWhile() {
    const { targetId } = await browser("Target.createTarget", { url: "about:blank" });
    await expectSoon(() => run(() => document.hidden), true, "the tab was hidden");
    await sleep(2000);
    await browser("Target.closeTarget", { targetId });
    await tab("Page.bringToFront");
  }

  // After the third restart, Chromium draws without the GPU.
  for (const [i, meanwhile] of [() => {}, hideForAWhile, resizeAndBack, () => {}].entries()) {
    await restartGraphics(meanwhile);
    await expectSoon(compare, { ...whole, changed: 0 }, `after restart ${i + 1}`);
  }
});
