// Opens the built site in Chromium, for what a page test can't set, such as forced colors.
import { spawn } from "node:child_process";
import { once } from "node:events";
import { existsSync, mkdtempSync, readFileSync, rmSync } from "node:fs";
import { createServer } from "node:http";
import { tmpdir } from "node:os";
import { extname, join } from "node:path";

const types = { ".html": "text/html", ".js": "text/javascript", ".svg": "image/svg+xml" };

function serve(site) {
  return createServer((request, response) => {
    const asked = join(site, new URL(request.url, "http://localhost").pathname);
    const file = extname(asked) && existsSync(asked) ? asked : join(site, "index.html");
    response.setHeader("content-type", types[extname(file)] ?? "text/plain");
    response.end(readFileSync(file));
  }).listen(0, "127.0.0.1");
}

// Returns a function that sends one command of the DevTools protocol, and waits for its result.
function connect(browser) {
  const waiting = new Map();
  let last = 0, unread = "";
  browser.stdio[4].setEncoding("utf8").on("data", (chunk) => {
    const messages = (unread + chunk).split("\0");
    unread = messages.pop();
    for (const message of messages.map((text) => JSON.parse(text))) waiting.get(message.id)?.(message);
  });

  return async (method, params = {}, sessionId) => {
    const id = ++last;
    browser.stdio[3].write(JSON.stringify({ id, method, params, sessionId }) + "\0");
    const { result, error } = await new Promise((resolve) => waiting.set(id, resolve));
    if (error) throw new Error(`${method}: ${error.message}`);
    return result;
  };
}

function tabOf(send, origin) {
  const tab = {
    send,

    // Calls `f` in the page.
    async run(f, ...args) {
      const expression = `(${f})(...${JSON.stringify(args)})`;
      const { result, exceptionDetails } =
        await send("Runtime.evaluate", { expression, awaitPromise: true, returnByValue: true });
      if (exceptionDetails) throw new Error(exceptionDetails.exception.description);
      return result.value;
    },

    async waitFor(selector) {
      const start = Date.now();
      while (!(await tab.run((it) => !!document.querySelector(it), selector))) {
        if (Date.now() - start > 30_000) throw new Error(`${selector} never appeared`);
        await new Promise((resolve) => setTimeout(resolve, 20));
      }
    },

    async visit(address, selector) {
      await tab.run(() => document.body?.replaceChildren());
      await send("Page.navigate", { url: origin + address });
      await tab.waitFor(selector);
    },

    // Moves the pointer there first, so the element is hovered afterward.
    async click(selector) {
      await tab.waitFor(selector);
      const point = await tab.run((it) => {
        const box = document.querySelector(it).getBoundingClientRect();
        return { x: box.x + box.width / 2, y: box.y + box.height / 2 };
      }, selector);
      for (const type of ["mouseMoved", "mousePressed", "mouseReleased"]) {
        await send("Input.dispatchMouseEvent", { type, ...point, button: "left", clickCount: 1 });
      }
    },

    // Replaces what's in the field.
    async type(selector, text) {
      await tab.click(selector);
      await tab.run((it) => document.querySelector(it).select(), selector);
      await send("Input.insertText", { text });
    },
  };

  return tab;
}

// Runs `steps` with a tab of a fresh browser, and gives up after four minutes.
export async function withTab(steps) {
  const server = serve(process.env.SITE);
  await once(server, "listening");
  const profile = mkdtempSync(join(tmpdir(), "accents-"));
  const browser = spawn(
    process.env.CHROME_PATH || process.env.CHROME || "chromium",
    ["--headless", "--no-sandbox", "--remote-debugging-pipe", `--user-data-dir=${profile}`],
    { stdio: ["ignore", "ignore", "ignore", "pipe", "pipe"] },
  );
  const deadline = setTimeout(() => {
    browser.kill();
    throw new Error("Chromium took too long");
  }, 240_000);

  const send = connect(browser);
  try {
    const { targetId } = await send("Target.createTarget", { url: "about:blank" });
    const { sessionId } = await send("Target.attachToTarget", { targetId, flatten: true });
    const origin = `http://127.0.0.1:${server.address().port}`;
    await steps(tabOf((method, params) => send(method, params, sessionId), origin));
  } finally {
    send("Browser.close");
    await once(browser, "exit");
    clearTimeout(deadline);
    server.close();
    rmSync(profile, { recursive: true, force: true, maxRetries: 10 });
  }
}
