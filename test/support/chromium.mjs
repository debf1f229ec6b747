// Drives the built site in Chromium, for what a page test can't see: pixels, and sheets of paper.
import { spawn } from "node:child_process";
import { once } from "node:events";
import { existsSync, mkdtempSync, readFileSync, rmSync } from "node:fs";
import { createServer } from "node:http";
import { tmpdir } from "node:os";
import { extname, join } from "node:path";

const types = { ".html": "text/html", ".js": "text/javascript", ".svg": "image/svg+xml" };

function serve(folder) {
  return createServer((request, response) => {
    const file = join(folder, new URL(request.url, "http://site").pathname.replace(/\/$/, "/index.html"));
    if (!existsSync(file)) return response.writeHead(404).end();
    response.writeHead(200, { "content-type": types[extname(file)] ?? "text/plain" }).end(readFileSync(file));
  }).listen(0, "127.0.0.1");
}

// Returns a function that sends one DevTools command, and waits for its answer. One that loads a page
// waits for that too, or the next might reach the page that's going.
function connect(browser) {
  const waiting = new Map();
  let unread = "", lastId = 0;
  browser.stdio[4].setEncoding("utf8").on("data", chunk => {
    const messages = (unread + chunk).split("\0");
    unread = messages.pop();
    for (const reply of messages.map(text => JSON.parse(text))) waiting.get(reply.id ?? reply.method)?.(reply);
  });

  return (method, params, sessionId) => new Promise((resolve, reject) => {
    const loadsPage = method === "Page.navigate" || method === "Page.reload";
    if (loadsPage) waiting.set("Page.loadEventFired", resolve);
    waiting.set(++lastId, ({ result, error }) => {
      if (error) reject(new Error(error.message));
      else if (!loadsPage) resolve(result);
    });

    browser.stdio[3].write(JSON.stringify({ id: lastId, method, params, sessionId }) + "\0");
  });
}

function pageOf(send) {
  // Runs a function in the page.
  async function run(code, ...args) {
    const expression = `(${code})(...${JSON.stringify(args)})`;
    const reply = await send("Runtime.evaluate", { expression, awaitPromise: true, returnByValue: true });
    if (reply.exceptionDetails) throw new Error(reply.exceptionDetails.exception.description);
    return reply.result.value;
  }

  async function waitFor(selector) {
    while (!await run(it => document.querySelector(it) !== null, selector)) {
      await new Promise(resolve => setTimeout(resolve, 50));
    }
  }

  // Returns false if the button is disabled.
  const click = label => run(async it => {
    const button = [...document.querySelectorAll("button")].find(each => each.textContent.trim() === it);
    if (button.disabled) return false;
    button.click();
    await new Promise(requestAnimationFrame);
    return true;
  }, label);

  return { send, run, waitFor, click };
}

// Opens an address of the site with nothing saved, and gives the page to `check`.
export async function withPage(address, check) {
  const server = serve(process.env.SITE);
  await once(server, "listening");
  const profile = mkdtempSync(join(tmpdir(), "leading-"));
  const browser = spawn(
    process.env.CHROME ?? process.env.CHROME_PATH ?? "chromium",
    ["--headless", "--no-sandbox", "--disable-background-networking", "--remote-debugging-pipe", `--user-data-dir=${profile}`],
    { stdio: ["ignore", "ignore", "ignore", "pipe", "pipe"], timeout: 240_000 },
  );
  const stopped = once(browser, "exit"), send = connect(browser);

  async function openAndCheck() {
    const { targetId } = await send("Target.createTarget", { url: "about:blank" });
    const { sessionId } = await send("Target.attachToTarget", { targetId, flatten: true });
    const page = pageOf((method, params) => send(method, params, sessionId));
    await page.send("Page.enable");
    await page.send("Emulation.setDeviceMetricsOverride", { width: 1280, height: 860, deviceScaleFactor: 1, mobile: false });
    await page.send("Page.navigate", { url: `http://127.0.0.1:${server.address().port}${address}` });
    await page.waitFor(".sheet");
    await check(page);
  }

  try {
    await Promise.race([openAndCheck(), stopped.then(() => { throw new Error("Chromium stopped"); })]);
  } finally {
    send("Browser.close").catch(() => {});
    await stopped;
    server.close();
    rmSync(profile, { recursive: true, force: true, maxRetries: 5 });
  }
}
