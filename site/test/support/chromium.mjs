// Opens the built site in Chromium, for the checks that need its real pixels.
import { spawn } from "node:child_process";
import { once } from "node:events";
import { mkdtempSync, readFileSync, rmSync } from "node:fs";
import { createServer } from "node:http";
import { tmpdir } from "node:os";
import { extname, join } from "node:path";

const types = {
  ".html": "text/html",
  ".js": "text/javascript",
  ".mjs": "text/javascript",
  ".css": "text/css",
  ".svg": "image/svg+xml",
};

// Calls `use` with a tab, and stops the browser and the server however that ends.
export async function withTab(use) {
  const server = createServer(serveSite).listen(0, "127.0.0.1");
  await once(server, "listening");
  const profile = mkdtempSync(join(tmpdir(), "icons-"));
  const browser = launch(profile);

  // Chromium's helpers share its stderr, so this waits for them too before the profile is removed.
  browser.stderr.pipe(process.stderr);
  const closed = once(browser, "close");
  try {
    await use(await openTab(connect(browser), `http://127.0.0.1:${server.address().port}/`));
  } finally {
    // Chromium quits once its pipe is closed.
    browser.stdio[3].end();
    await closed;
    server.close();
    rmSync(profile, { recursive: true, force: true, maxRetries: 10 });
  }
}

// For `tab.run`. It presses Download, and catches the file on its way to the disk.
export function download() {
  return new Promise((resolve) => {
    HTMLAnchorElement.prototype.click = () => {};
    URL.createObjectURL = (file) => (resolve(file.text()), "blob:");
    document.querySelector("dialog footer button").click();
  });
}

function serveSite(request, response) {
  const { pathname } = new URL(request.url, "http://127.0.0.1");
  const file = join(process.env.SITE, pathname === "/" ? "index.html" : pathname);
  try {
    const body = readFileSync(file);
    response.writeHead(200, { "content-type": types[extname(file)] ?? "" }).end(body);
  } catch {
    response.writeHead(404).end();
  }
}

function launch(profile) {
  const { CHROME, CHROME_PATH, STET_NO_BROWSER_SANDBOX } = process.env;
  const flags = [
    "--headless",
    "--remote-debugging-pipe",
    "--disable-background-networking",
    "--disable-component-update",
    "--disable-gpu",
    "--log-level=3",
    "--force-color-profile=srgb",
    // A line that crosses from one of the screen's tiles to the next is smoothed differently.
    "--default-tile-width=4096",
    "--default-tile-height=4096",
    `--user-data-dir=${profile}`,
    ...(STET_NO_BROWSER_SANDBOX ? ["--no-sandbox"] : []),
  ];
  const stdio = ["ignore", "ignore", "pipe", "pipe", "pipe"];
  return spawn(CHROME ?? CHROME_PATH ?? "chromium", flags, { stdio });
}

// Returns a function that sends one command of the DevTools protocol, and gives its result.
function connect(browser) {
  const waiting = new Map();
  let unread = "";
  browser.stdio[4].setEncoding("utf8").on("data", (chunk) => {
    const messages = (unread + chunk).split("\0");
    unread = messages.pop();
    for (const reply of messages.map((text) => JSON.parse(text))) waiting.get(reply.id)?.(reply);
  });
  browser.on("close", () => waiting.forEach((settle) => settle({ error: "Chromium stopped" })));
  return async (method, params, sessionId) => {
    const id = waiting.size + 1;
    browser.stdio[3].write(`${JSON.stringify({ id, method, params, sessionId })}\0`);
    const { result, error } = await new Promise((settle) => waiting.set(id, settle));
    if (error) throw new Error(`${method}: ${JSON.stringify(error)}`);
    return result;
  };
}

async function openTab(command, url) {
  const { targetId } = await command("Target.createTarget", { url: "about:blank" });
  const { sessionId } = await command("Target.attachToTarget", { targetId, flatten: true });
  const send = (method, params) => command(method, params, sessionId);

  // The page's content policy would refuse the SVG text that a check parses and paints.
  await send("Page.enable");
  await send("Page.setBypassCSP", { enabled: true });

  // Runs a function in the page. It can't see this file's names, so pass it what it needs.
  async function run(code, ...values) {
    const expression = `(${code})(...${JSON.stringify(values)})`;
    const options = { expression, awaitPromise: true, returnByValue: true };
    const { result, exceptionDetails } = await send("Runtime.evaluate", options);
    if (exceptionDetails) throw new Error(`${exceptionDetails.text} ${result.description}`);
    return result.value;
  }

  const waitFor = (selector) =>
    run(async (selector) => {
      const deadline = Date.now() + 120_000;
      while (!document.querySelector(selector)) {
        if (Date.now() > deadline) throw new Error(`${selector} never appeared`);
        await new Promise((resume) => setTimeout(resume, 20));
      }
    }, selector);

  return {
    run,
    waitFor,
    load: () => send("Page.navigate", { url }),
    resize: (width, height) =>
      send("Emulation.setDeviceMetricsOverride", {
        width,
        height,
        deviceScaleFactor: 1,
        mobile: false,
      }),
    click: (label) =>
      run(async (label) => {
        [...document.querySelectorAll("button")].find((it) => it.textContent === label).click();
        await new Promise(requestAnimationFrame);
      }, label),
    screenshot: async () => `data:image/png;base64,${(await send("Page.captureScreenshot")).data}`,
  };
}
