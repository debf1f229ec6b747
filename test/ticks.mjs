#!/usr/bin/env node
// Lead with stray color on both sides has to show from end to end, and so do the ticks on it.
import assert from "node:assert/strict";
import { withPage } from "./support/chromium.mjs";

// The colors of the screen along a level line of the window, at every quarter of a millimeter.
async function colorsAlong(page, y) {
  const { data } = await page.send("Page.captureScreenshot");
  return page.run(async (png, y) => {
    const picture = await createImageBitmap(new Blob([Uint8Array.from(atob(png), it => it.charCodeAt(0))]));
    const canvas = new OffscreenCanvas(picture.width, picture.height).getContext("2d");
    canvas.drawImage(picture, 0, 0);
    const toScreen = document.querySelector(".sheet").getScreenCTM();
    return Array.from({ length: 472 * 4 }, (_, step) => {
      const at = new DOMPoint(4 + step / 4, y).matrixTransform(toScreen);
      return [...canvas.getImageData(at.x * devicePixelRatio, at.y * devicePixelRatio, 1, 1).data];
    });
  }, data, y);
}

const isDark = ([red, green, blue]) => red + green + blue < 300;
const isPale = ([red, green, blue]) => blue > 200 && blue > red && red > green;
const isChalk = ([red, , blue]) => red > 220 && blue < 120;

function showsEvery(millimeters, colors, isWanted) {
  const gaps = colors.map(color => isWanted(color) ? "|" : " ").join("").split("|");
  return gaps.every(gap => gap.length < millimeters * 4);
}

await withPage("/?pattern=fruit-1", async page => {
  await page.send("Emulation.setDeviceMetricsOverride", { width: 1280, height: 860, deviceScaleFactor: 3, mobile: false });
  await page.run(() => localStorage.setItem("portfolio", '{"lead": {"fruit-1": [[0, 544, 480, 544]]}}'));
  await page.send("Page.reload");
  await page.waitFor(".ticks");

  // The lead is 5 mm wide, and the table's edge is at 547.
  for (const edge of [541.85, 546.15]) assert((await colorsAlong(page, edge)).every(isDark), `the lead is broken at ${edge}`);
  const below = await colorsAlong(page, 545);
  assert(showsEvery(10, below, isPale), "the ticks below the line don't show");
  assert(below.filter(isPale).length < below.length / 4, "the ticks cover the lead");
  assert(showsEvery(20, below, isChalk), "the seam's chalk doesn't show");
});
