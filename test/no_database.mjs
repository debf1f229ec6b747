#!/usr/bin/env node
// If the browser won't open its database, a player who has best windows has to be told.
import assert from "node:assert/strict";
import { withPage } from "./support/chromium.mjs";

await withPage("/", async page => {
  const source = `IDBFactory.prototype.open = () => { throw new DOMException("Refused", "SecurityError"); }`;
  await page.send("Page.addScriptToEvaluateOnNewDocument", { source });
  const warnings = () => page.run(() => [...document.querySelectorAll("[data-kind=warning]")].map(it => it.textContent).join());

  // The apprentice takes far longer than the database would.
  await page.send("Page.reload");
  await page.waitFor(".par");
  while (!await page.run(() => document.querySelector(".par").textContent.includes("mm")));
  assert.equal(await warnings(), "");

  await page.run(() => localStorage.setItem("portfolio", '{"best": {"fruit-1": 6251}}'));
  await page.send("Page.reload");
  await page.waitFor("[data-kind=warning]");
  assert.match(await warnings(), /Your best windows couldn't be read/);
});
