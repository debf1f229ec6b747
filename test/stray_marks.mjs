#!/usr/bin/env node
// Wherever a mixed pane has stray color, a mark has to show on the screen.
import assert from "node:assert/strict";
import { withPage } from "./support/chromium.mjs";

const reach = 8; // in millimeters

async function open(page, id, strips) {
  await page.run((id, strips) => localStorage.setItem("portfolio", JSON.stringify({ lead: { [id]: strips } })), id, strips);
  await page.send("Page.navigate", { url: `${await page.run(() => location.origin)}/?pattern=${id}` });
  await page.waitFor(".strays");
}

async function screenWithout(page, selector) {
  const show = visibility => page.run((it, visibility) => {
    for (const element of document.querySelectorAll(it)) element.style.visibility = visibility;
  }, selector, visibility);
  await show("hidden");
  const { data } = await page.send("Page.captureScreenshot");
  await show("");
  return data;
}

// The places on stray color that have no mark near them. A mark is pale on lead, or darkens the paper.
async function unmarked(page) {
  const screens = [await screenWithout(page, ".tag"), await screenWithout(page, ".tag, .sheet .rule-color > :not(.culprit)")];
  return page.run(async (screens, reach) => {
    const [marked, plain] = await Promise.all(screens.map(async png => {
      const picture = await createImageBitmap(new Blob([Uint8Array.from(atob(png), it => it.charCodeAt(0))]));
      const canvas = new OffscreenCanvas(picture.width, picture.height).getContext("2d");
      canvas.drawImage(picture, 0, 0);
      return canvas.getImageData(0, 0, picture.width, picture.height);
    }));

    const { a: scale, e: left, f: top } = document.querySelector(".sheet").getScreenCTM();
    const [lead, pen] = [document.querySelector(".leadwork .lead"), new OffscreenCanvas(1, 1).getContext("2d")];
    function isMark(x, y) {
      const [column, row] = [left + x * scale, top + y * scale].map(it => Math.floor(it * devicePixelRatio));
      const at = 4 * (row * marked.width + column), [green, blue] = [at + 1, at + 2];
      if (marked.data[blue] > Math.max(200, plain.data[blue] + 80)) return true;
      return marked.data[green] < plain.data[green] - 25 && !lead.isPointInStroke(new DOMPoint(x, y));
    }

    // A mark has to be on the pane's own stray color, or on the lead that's right beside it.
    Object.assign(pen, { lineWidth: 3.4, lineJoin: "round" });
    const steps = Array.from({ length: 4 * reach + 1 }, (_, i) => i / 2 - reach);
    const offsets = steps.flatMap(dx => steps.map(dy => [dx, dy])).filter(it => Math.hypot(...it) <= reach);
    offsets.sort((a, b) => Math.hypot(...a) - Math.hypot(...b));
    return [...document.querySelectorAll(".mark:not(.faded) .strays")].flatMap(element => {
      const path = element.getAttribute("d"), strays = new Path2D(path);
      const shows = (x, y) => isMark(x, y) && (pen.isPointInPath(strays, x, y) || pen.isPointInStroke(strays, x, y));
      const places = path.split("Z").slice(0, -1).flatMap(scrap => {
        const corners = scrap.slice(1).split("L").map(corner => corner.split(" ").map(Number));
        const middle = [0, 1].map(axis => corners.reduce((sum, corner) => sum + corner[axis], 0) / corners.length);
        return corners.map(corner => corner.map((it, axis) => Math.round((it + middle[axis]) / 2)).join());
      });

      return [...new Set(places)].filter(place => {
        const [x, y] = place.split(",").map(Number);
        return !offsets.some(([dx, dy]) => shows(x + dx, y + dy));
      });
    });
  }, screens, reach);
}

async function pick(page, words) {
  await page.run(it => [...document.querySelectorAll(".finding")].find(line => line.textContent.includes(it)).click(), words);
  await page.waitFor(".culprit");
  await page.run(() => Promise.all(document.getAnimations().map(it => it.finished)));
}

await withPage("/", async page => {
  await page.send("Emulation.setDeviceMetricsOverride", { width: 1280, height: 860, deviceScaleFactor: 2, mobile: false });
  await open(page, "boats-1", [[124, 77, 187, 0], [124, 77, 136, 87], [136, 87, 207, 0]]);
  assert.deepEqual(await unmarked(page), [], "a sliver under slanting lead isn't marked");
  await pick(page, "207 mm² stray, 164 allowed");
  assert.deepEqual(await unmarked(page), [], "the sliver isn't marked when its pane is picked");

  // This stray color is under the chalk of a tiny pane.
  const faults = {};
  await open(page, "fruit-1", [[200, 544, 205, 544], [205, 544, 205, 548], [200, 548, 205, 548], [200, 544, 200, 548]]);
  faults["a tiny pane"] = await unmarked(page);

  for (const id of ["birds-1", "boats-3"]) {
    // With next to no lead, the picture's own thin points are stray.
    await open(page, id, [[0, 20, 20, 0]]);
    faults[id] = await unmarked(page);

    // Lead that's just beside every border leaves slivers under it that run every way.
    await page.click("Clear");
    await page.click("Trace every border");
    const borders = await page.run(id => JSON.parse(localStorage.getItem("portfolio")).lead[id], id);
    for (const shift of [[2, 1], [-1, 2]]) {
      const shifted = (it, i) => it % [480, 600][i % 2] === 0 ? it : Math.min(Math.max(it + shift[i % 2], 0), [480, 600][i % 2]);
      await open(page, id, borders.map(strip => strip.map(shifted)));
      faults[`${id}, shifted by ${shift}`] = await unmarked(page);
    }
  }

  assert.deepEqual(Object.entries(faults).filter(([, places]) => places.length > 0), []);
});
