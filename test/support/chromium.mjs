// Opens the built site in a Chromium whose canvases are drawn by a GPU, here one made of software.
import assert from "node:assert/strict";
import { spawn } from "node:child_process";
import { once } from "node:events";
import { mkdtemp, readFile, rm } from "node:fs/promises";
import { createServer } from "node:http";
import { tmpdir } from "node:os";
import { extname, join } from "node:path";
import { setTimeout as sleep } from "node:timers/promises";
import { isDeepStrictEqual } from "node:util";

const types = { ".html": "text/html", ".js": "text/javascript", ".css": "text/css" };

const flags = [
  "--headless",
  "--no-sandbox",
  "--remote-debugging-pipe",
  "--use-angle=swiftshader",
  "--enable-unsafe-swiftshader",
  "--ignore-gpu-blocklist",
  "--enable-gpu-rasterization",
];

function serve(request, response) {
  const path = request.url === "/" ? "/index.html" : new URL(request.url, "http://site").pathname;
  readFile(join(process.env.SITE, path)).then(
    body => response.setHeader("content-type", types[extname(path)] ?? "text/plain").end(body),
    () => response.writeHead(404).end(),
  );
}

// Returns a function that sends a DevTools command, and waits for its result.
function connect(chromium) {
  const waiting = [];
  let unread = "";
  chromium.stdio[4].setEncoding("utf8").on("data", text => {
    const messages = (unread + text).split("\0");
    unread = messages.pop();
    for (const message of messages.map(each => JSON.parse(each))) waiting[message.id]?.(message);
  });

  return (method, params, sessionId) => new Promise((resolve, reject) => {
    const id = waiting.length;
    waiting.push(({ result, error }) => error ? reject(Error(error.message)) : resolve(result));
    chromium.stdio[3].write(JSON.stringify({ id, method, params, sessionId }) + "\0");
  });
}

// `steps` is given the site's address, and ways to command the browser and its tab.
export async function withTab(steps) {
  const server = createServer(serve).listen(0, "127.0.0.1");
  const profile = await mkdtemp(join(tmpdir(), "herd-"));
  const chromium = spawn(process.env.CHROME_PATH || "chromium", [...flags, `--user-data-dir=${profile}`], {
    stdio: ["ignore", "ignore", "ignore", "pipe", "pipe"],
    timeout: 240_000,
  });

  const closed = once(chromium, "close").finally(() => server.close());
  const browser = connect(chromium);
  try {
    const { targetId } = await browser("Target.createTarget", { url: "about:blank" });
    const { sessionId } = await browser("Target.attachToTarget", { targetId, flatten: true });
    const tab = (method, params) => browser(method, params, sessionId);

    // Calls a function in the page.
    async function run(work, ...args) {
      const expression = `(${work})(...${JSON.stringify(args)})`;
      const reply = await tab("Runtime.evaluate", { expression, awaitPromise: true, returnByValue: true });
      if (reply.exceptionDetails) throw Error(reply.result.description);
      return reply.result.value;
    }

    await steps({ address: `http://127.0.0.1:${server.address().port}/`, browser, tab, run });
  } finally {
    browser("Browser.close");
    await closed;
    await rm(profile, { recursive: true, force: true, maxRetries: 5 });
  }
}

export async function expectSoon(look, expected, when) {
  const deadline = Date.now() + 30_000;
  let seen;
  do {
    await sleep(200);
    seen = await look();
  } while (!isDeepStrictEqual(seen, expected) && Date.now() < deadline);
  assert.deepEqual(seen, expected, `${when}: ${JSON.stringify(seen)}, and not ${JSON.stringify(expected)}`);
}
