#!/usr/bin/env node
// Prints the apprentice's Birds 1 on A4 and on US Letter, opens its download, and measures them.
// It also prints it on other sizes of sheet.
import assert from "node:assert/strict";
import { withPage } from "./support/chromium.mjs";
import { pagesOf } from "./support/pdf.mjs";

// Chromium lays a page out in whole pixels, which are about a quarter of a millimeter.
function assertNear(measured, wanted) {
  assert(measured.every((it, i) => Math.abs(it - wanted[i]) < 0.27), `${measured} should be ${wanted}`);
}

function checkCartoonPage(page, row, column) {
  assert(page.text.startsWith(`Birds 1: Kingfisher at noon\nRow ${row}, column ${column}\n`), page.text);
  assert(page.text.endsWith("crosses meet.\n"), page.text);
  const lineAt = (...ends) => page.lines.find(it => `${it.drawn}` === `${ends}`);
  assertNear([lineAt(0, 0, 100, 0).length], [100]);

  // The cross at the top left of the page's own part has arms of 8 mm.
  const [x, y] = [160 * (column - 1), 200 * (row - 1)];
  const cross = lineAt(x - 8, y, x + 8, y), shown = cross.clips.at(-1);
  assertNear([shown.right - shown.left, shown.top - shown.bottom], [180, 220]);
  assertNear([cross.from[0] + 8 - shown.left, shown.top - cross.from[1]], [10, 10]);
  const opposite = lineAt(x + 152, y + 200, x + 168, y + 200);
  assertNear([shown.right - opposite.from[0] - 8, opposite.from[1] - shown.bottom], [10, 10]);

  // A printer can't reach the very edge of the paper.
  assert(Math.min(shown.left, shown.bottom, page.width - shown.right, page.height - shown.top) > 10);
}

function checkPrintout(pages) {
  for (let i = 0; i < 9; i++) checkCartoonPage(pages[i], Math.floor(i / 3) + 1, i % 3 + 1);
  const numbersIn = text => new Set(text.split("\n").filter(it => /^[1-9]\d?$/.test(it) && it <= 43));
  assert.equal(numbersIn(pages.slice(0, 9).map(it => it.text).join("")).size, 43);

  assert(pages[9].text.includes("The cutting list") && pages.every(it => it.text !== ""));
  const [list, sheets] = pages.slice(9).map(it => it.text).join("").split("Glass to buy");
  assert.equal(list.match(/\d+ by \d+ mm/g).length, 43);
  assert.equal(numbersIn(sheets).size, 43);
  assert.doesNotMatch(list + sheets, /Print|Download|Pick a piece|The cartoon|Leading|Lead used|bench|Sizes to buy/);
}

async function print(page, paperWidth, paperHeight) {
  const { data } = await page.send("Page.printToPDF", { paperWidth, paperHeight });
  const pdf = Buffer.from(data, "base64");
  assert(!pdf.includes("/Subtype /Image"), "the lit window has been printed");
  const pages = pagesOf(pdf);
  checkPrintout(pages);
  return pages;
}

// Only the sheets and the total follow the choice. A checkbox that printed would add its measures.
async function checkOtherSizes(page) {
  const partsOf = pages => pages.map(it => it.text).join("").split("Glass to buy");
  const [cartoonAndList] = partsOf(await print(page, 8.5, 11));
  for (const [choice, squares, captions, marked] of [
    [[false, true, true], 26, { Half: 13 }, 0],
    [[false, false, true], 48, { Large: 12 }, 0],
    [[true, false, false], 17, { Small: 13, Half: 2 }, 2],
    [[true, true, true], 17, { Small: 13, Half: 2 }, 0],
  ]) {
    await page.run(async wanted => {
      for (const [i, box] of document.querySelectorAll("fieldset input").entries()) {
        if (box.checked !== wanted[i]) box.click();
        await new Promise(requestAnimationFrame);
      }
    }, choice);

    const [rest, sheets] = partsOf(await print(page, 8.5, 11)), printed = {};
    assert.equal(rest, cartoonAndList.replace("17 squares", `${squares} squares`));
    for (const [, size] of sheets.matchAll(/(?:(\w+), )?\d+ by \d+ mm/g)) printed[size] = (printed[size] ?? 0) + 1;
    assert.deepEqual(printed, captions);
    assert.equal(sheets.split("Not a size that you chose").length - 1, marked);
    assert.equal(sheets.includes("Pieces 41, 43 are too big"), marked > 0);
  }
}

async function checkDownload(page) {
  await page.run(() => {
    const addressOf = URL.createObjectURL;
    URL.createObjectURL = file => addressOf(window.downloaded = file);
  });

  await page.send("Page.setDownloadBehavior", { behavior: "deny" });
  await page.click("Download the cartoon");
  const drawing = await page.run(() => window.downloaded.text());
  await page.send("Page.navigate", { url: `data:image/svg+xml,${encodeURIComponent(drawing)}` });
  await page.waitFor("svg:root");
  const { frame, count } = await page.run(() => ({
    frame: document.querySelector("g rect").getBoundingClientRect().toJSON(),
    count: document.querySelectorAll("text").length,
  }));

  assertNear([frame.x, frame.y, frame.width, frame.height].map(it => it * 25.4 / 96), [10, 10, 480, 600]);
  assert.equal(count, 43);
}

await withPage("/", async page => {
  await page.click("Trace every border");
  while (await page.click("Have the apprentice mend one"));
  for (const label of ["Hand it to the glazier", "Make this window", "21"]) await page.click(label);
  await page.run(() => { window.print = () => { window.hasPrinted = true; }; });
  await page.click("Print");
  assert(await page.run(() => window.hasPrinted));

  for (const width of [1280, 360]) {
    await page.send("Emulation.setDeviceMetricsOverride", { width, height: 740, deviceScaleFactor: 1, mobile: width < 400 });
    for (const [paperWidth, paperHeight] of [[210 / 25.4, 297 / 25.4], [8.5, 11]]) {
      await print(page, paperWidth, paperHeight);
    }
  }

  await page.send("Emulation.clearDeviceMetricsOverride");
  await checkOtherSizes(page);
  await checkDownload(page);
});
