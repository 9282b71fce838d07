// Serves the built site on the loopback address, and opens it in headless Chromium.
import { spawn } from "node:child_process";
import { once } from "node:events";
import { mkdtemp, readFile, rm } from "node:fs/promises";
import { createServer } from "node:http";
import { tmpdir } from "node:os";
import { extname, join } from "node:path";

const contentTypes = { ".html": "text/html", ".js": "text/javascript" };
const longestRunMs = 240_000;

async function serve(site) {
  const server = createServer(async (request, response) => {
    const { pathname } = new URL(request.url, "http://127.0.0.1");
    const file = join(site, pathname === "/" ? "index.html" : pathname);
    const body = await readFile(file).catch(() => null);
    response.writeHead(body ? 200 : 404, { "content-type": contentTypes[extname(file)] ?? "" });
    response.end(body);
  });
  await once(server.listen(0, "127.0.0.1"), "listening");
  return server;
}

function launch(profile) {
  const flags = ["--headless", "--mute-audio", "--remote-debugging-pipe", `--user-data-dir=${profile}`];
  if (process.env.STET_NO_BROWSER_SANDBOX) flags.push("--no-sandbox");
  return spawn(process.env.CHROME ?? process.env.CHROME_PATH ?? "chromium", flags, {
    stdio: ["ignore", "ignore", "ignore", "pipe", "pipe"],
    timeout: longestRunMs,
  });
}

// The DevTools protocol, in which each message is JSON that ends with a zero byte.
function connect(browser) {
  const waiting = new Map();
  const ended = once(browser, "exit").then(() => ({ error: { message: "Chromium has stopped" } }));
  let unread = "";
  browser.stdio[4].setEncoding("utf8").on("data", (text) => {
    const messages = (unread + text).split("\0");
    unread = messages.pop();
    for (const reply of messages.map((message) => JSON.parse(message))) waiting.get(reply.id)?.(reply);
  });

  return async (method, params, sessionId) => {
    const id = waiting.size + 1;
    const reply = new Promise((resolve) => waiting.set(id, resolve));
    browser.stdio[3].write(JSON.stringify({ id, method, params, sessionId }) + "\0");
    const { error, result } = await Promise.race([reply, ended]);
    if (error) throw new Error(`${method}: ${error.message}`);
    return result;
  };
}

// Runs `prelude` in the page before its own scripts, and gives `use` a way to evaluate code there.
export async function withPage(site, prelude, use) {
  const server = await serve(site);
  const profile = await mkdtemp(join(tmpdir(), "listen-"));
  const browser = launch(profile);
  const closed = once(browser, "close");
  try {
    const send = connect(browser);
    const { targetId } = await send("Target.createTarget", { url: "about:blank" });
    const { sessionId } = await send("Target.attachToTarget", { targetId, flatten: true });
    await send("Page.enable", {}, sessionId);
    await send("Page.addScriptToEvaluateOnNewDocument", { source: prelude }, sessionId);
    await send("Page.navigate", { url: `http://127.0.0.1:${server.address().port}/` }, sessionId);
    await use(async (expression) => {
      const options = { expression, awaitPromise: true, returnByValue: true, userGesture: true };
      const { result, exceptionDetails } = await send("Runtime.evaluate", options, sessionId);
      if (exceptionDetails) throw new Error(result.description);
      return result.value;
    });
  } finally {
    browser.kill();
    await closed;
    server.close();
    await rm(profile, { recursive: true, force: true, maxRetries: 10 });
  }
}
