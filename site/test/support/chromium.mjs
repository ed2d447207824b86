// Serves the built site on the loopback address, and opens a headless Chromium for a script to drive.
import { spawn } from "node:child_process";
import { once } from "node:events";
import { mkdir, mkdtemp, readFile, rm, writeFile } from "node:fs/promises";
import { createServer } from "node:http";
import { tmpdir } from "node:os";
import { extname, join } from "node:path";

const types = { ".html": "text/html", ".css": "text/css", ".js": "text/javascript", ".svg": "image/svg+xml" };
const timeLimit = 300_000;

async function serve(folder) {
  const server = createServer(async (request, response) => {
    const { pathname } = new URL(request.url, "http://site");
    const file = join(folder, pathname === "/" ? "index.html" : pathname);
    const body = await readFile(file).catch(() => null);
    response.writeHead(body ? 200 : 404, { "content-type": types[extname(file)] ?? "text/plain" }).end(body);
  });
  await once(server.listen(0, "127.0.0.1"), "listening");
  return server;
}

// The DevTools protocol, as JSON messages that each end in a zero byte.
function connect(chromium) {
  const waiting = [];
  let unread = "";
  chromium.stdio[4].setEncoding("utf8").on("data", (chunk) => {
    const messages = (unread + chunk).split("\0");
    unread = messages.pop();
    for (const reply of messages.map((text) => JSON.parse(text))) waiting[reply.id]?.(reply);
  });
  const ended = once(chromium, "close").then(() => ({ error: { message: "Chromium has stopped" } }));

  return async (method, params, sessionId) => {
    const id = waiting.length;
    const replied = new Promise((resolve) => waiting.push(resolve));
    chromium.stdio[3].write(JSON.stringify({ id, method, params, sessionId }) + "\0");
    const { result, error } = await Promise.race([replied, ended]);
    if (error) throw new Error(`${method}: ${error.message}`);
    return result;
  };
}

async function openTab(call, url) {
  const { targetId } = await call("Target.createTarget", { url: "about:blank" });
  const { sessionId } = await call("Target.attachToTarget", { targetId, flatten: true });
  const send = (method, params) => call(method, params, sessionId);

  // `code` is sent to the page as text, so it can only use its arguments. They may be such functions too.
  async function run(code, ...values) {
    const expression = `(${code})(${values.map((it) => (typeof it === "function" ? it : JSON.stringify(it)))})`;
    const reply = await send("Runtime.evaluate", { expression, awaitPromise: true, returnByValue: true });
    if (reply.exceptionDetails) throw new Error(reply.exceptionDetails.exception.description);
    return reply.result.value;
  }

  async function until(code, ...values) {
    for (let tries = 0; !(await run(code, ...values)); tries++) {
      if (tries === 1000) throw new Error(`This never came true: ${code}, of ${JSON.stringify(values)}`);
      await new Promise((resolve) => setTimeout(resolve, 20));
    }
  }

  const shows = (selector) => until((wanted) => document.querySelector(wanted) !== null, selector);

  // Clicks each in turn. A knot in the chart is SVG, which has no `click` method.
  async function click(...selectors) {
    const options = { bubbles: true, cancelable: true };
    for (const selector of selectors) {
      await shows(`${selector}:is(:enabled, [role=button])`);
      await run((wanted, init) => document.querySelector(wanted).dispatchEvent(new PointerEvent("click", init)), selector, options);
    }
  }

  // Each load has its own address, which tells the new page from the one that it replaces.
  let loads = 0;
  async function reload() {
    const query = `?load=${++loads}`;
    await send("Page.navigate", { url: url + query });
    await until((wanted) => location.search === wanted && document.querySelector("main") !== null, query);
  }

  await reload();
  return { send, run, until, shows, click, reload, openAnother: () => openTab(call, url) };
}

async function withChromium(profile, url, check) {
  const flags = ["--headless", "--remote-debugging-pipe", "--disable-background-networking", `--user-data-dir=${profile}`];

  // This is the same switch that Stet's own page tests go by.
  if (process.env.STET_NO_BROWSER_SANDBOX === "1") flags.push("--no-sandbox");

  // It gets a process group of its own, so that all of its processes can be killed at once.
  const chromium = spawn(process.env.CHROME_PATH ?? "chromium", flags, {
    stdio: ["ignore", "ignore", "ignore", "pipe", "pipe"],
    timeout: timeLimit,
    detached: true,
  });
  const closed = once(chromium, "close");
  try {
    await check(await openTab(connect(chromium), url));
  } finally {
    if (chromium.exitCode === null && chromium.signalCode === null) process.kill(-chromium.pid, "SIGKILL");
    await closed;
  }
}

// Each check has its own run of the same browser, which is then killed as it would be by a crash.
async function withProfile(preferences, checks) {
  const server = await serve(process.env.SITE);
  const profile = await mkdtemp(join(tmpdir(), "bowls-"));
  try {
    await mkdir(join(profile, "Default"));
    await writeFile(join(profile, "Default", "Preferences"), JSON.stringify(preferences));
    for (const check of checks) await withChromium(profile, `http://127.0.0.1:${server.address().port}/`, check);
  } finally {
    server.close();
    await rm(profile, { recursive: true, force: true, maxRetries: 10 });
  }
}

export const withPage = (...checks) => withProfile({}, checks);

// This is the browser's own setting for letting no site save data.
export const withStorageBlocked = (check) => withProfile({ profile: { default_content_setting_values: { cookies: 2 } } }, [check]);
