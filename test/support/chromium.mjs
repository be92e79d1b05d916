// Serves the built site and opens it in Chromium, for what a Stet page test can't ask of a browser.
import { spawn } from "node:child_process";
import { once } from "node:events";
import { mkdtemp, readFile, rm } from "node:fs/promises";
import { createServer } from "node:http";
import { tmpdir } from "node:os";
import { extname, join } from "node:path";

const types = { ".html": "text/html", ".js": "text/javascript", ".css": "text/css" };

async function serve(folder) {
  const server = createServer(async (request, response) => {
    const path = new URL(request.url, "http://site").pathname.replace(/\/$/, "/index.html");
    const body = await readFile(join(folder, path)).catch(() => null);
    const type = types[extname(path)] ?? "application/octet-stream";
    response.writeHead(body ? 200 : 404, { "content-type": type }).end(body);
  });
  await once(server.listen(0, "127.0.0.1"), "listening");
  return server;
}

// Chromium's DevTools messages go through two pipes, and each ends with a zero byte.
function connect(browser) {
  const waiting = new Map();
  let unread = "", lastId = 0;
  browser.stdio[4].setEncoding("utf8").on("data", text => {
    const messages = (unread + text).split("\0");
    unread = messages.pop();
    for (const message of messages.map(it => JSON.parse(it))) waiting.get(message.id)?.(message);
  });

  return async (method, params = {}, sessionId) => {
    const id = ++lastId;
    browser.stdio[3].write(JSON.stringify({ id, method, params, sessionId }) + "\0");
    const { result, error } = await new Promise(resolve => waiting.set(id, resolve));
    if (error) throw new Error(`${method}: ${error.message}`);
    return result;
  };
}

async function openPage(sendToBrowser, address, width, height) {
  const { targetId } = await sendToBrowser("Target.createTarget", { url: "about:blank" });
  const { sessionId } = await sendToBrowser("Target.attachToTarget", { targetId, flatten: true });
  const send = (method, params) => sendToBrowser(method, params, sessionId);

  // Calls a function in the page, and then lets the page draw.
  async function run(code, ...values) {
    const expression = `(async () => {
      const answer = await (${code})(...${JSON.stringify(values)});
      for (const _ of [1, 2]) await new Promise(requestAnimationFrame);
      return answer;
    })()`;
    const { result, exceptionDetails } =
      await send("Runtime.evaluate", { expression, awaitPromise: true, returnByValue: true });
    if (exceptionDetails) throw new Error(exceptionDetails.exception.description);
    return result.value;
  }

  const mouse = (type, point) =>
    send("Input.dispatchMouseEvent", { type, ...point, button: "left", clickCount: 1 });
  const moveMouse = point => send("Input.dispatchMouseEvent", { type: "mouseMoved", ...point });

  // Clicks the button or tab whose name begins like this, and leaves the mouse on it.
  async function click(name) {
    const point = await run(name => {
      const { x, y, width, height } = [...document.querySelectorAll("button, [role=tab]")]
        .find(it => (it.ariaLabel ?? it.textContent).startsWith(name))
        .getBoundingClientRect();
      return { x: x + width / 2, y: y + height / 2 };
    }, name);
    await moveMouse(point);
    await mouse("mousePressed", point);
    await mouse("mouseReleased", point);
    await run(() => {});
  }

  await send("Emulation.setDeviceMetricsOverride", { width, height, deviceScaleFactor: 1, mobile: false });
  await send("Page.navigate", { url: address });
  await run(async () => {
    while (!document.querySelector(".hall")) await new Promise(requestAnimationFrame);
  });
  return { send, run, click, moveMouse };
}

// Calls `use` with a function that opens a fresh page, of a given width and height.
export async function withChromium(use) {
  const server = await serve(process.env.SITE);
  const profile = await mkdtemp(join(tmpdir(), "sound-check-"));

  // Chromium has no sandbox when it's run by root, and it only ever loads this site.
  const browser = spawn(
    process.env.CHROME ?? process.env.CHROME_PATH ?? "chromium",
    ["--headless", "--no-sandbox", "--remote-debugging-pipe", `--user-data-dir=${profile}`],
    { stdio: ["ignore", "ignore", "ignore", "pipe", "pipe"], timeout: 240_000 },
  );
  const closed = once(browser, "close");
  const send = connect(browser);
  try {
    const address = `http://127.0.0.1:${server.address().port}/`;
    await Promise.race([
      use((width, height) => openPage(send, address, width, height)),
      closed.then(() => Promise.reject(new Error("Chromium stopped"))),
    ]);
  } finally {
    browser.kill();
    await closed;
    server.close();
    await rm(profile, { recursive: true, force: true, maxRetries: 5 });
  }
}
