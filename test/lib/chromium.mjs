// Serves the built site, and drives a Chromium of its own through the debugging pipe.
import assert from "node:assert/strict";
import { spawn } from "node:child_process";
import { once } from "node:events";
import { existsSync, mkdtempSync, readFileSync, rmSync } from "node:fs";
import { createServer } from "node:http";
import { tmpdir } from "node:os";
import { extname, join } from "node:path";
import { setTimeout as sleep } from "node:timers/promises";

const { SITE, CHROME_PATH = "chromium" } = process.env;
const types = { ".html": "text/html", ".js": "text/javascript", ".css": "text/css" };

function serve(request, response) {
  const path = new URL(request.url, "http://site").pathname;
  const file = join(SITE, path === "/" ? "index.html" : path);
  if (!existsSync(file)) return response.writeHead(404).end();
  response.writeHead(200, { "content-type": types[extname(file)] ?? "text/plain" });
  response.end(readFileSync(file));
}

// Opens the page, takes the steps, and then kills all of the browser's processes.
async function visit(server, profile, steps) {
  const flags = ["--headless", "--no-sandbox", "--remote-debugging-pipe"];
  const browser = spawn(CHROME_PATH, [...flags, `--user-data-dir=${profile}`], {
    detached: true,
    stdio: ["ignore", "ignore", "pipe", "pipe", "pipe"],
    timeout: 120_000,
  });

  let log = "";
  browser.stderr.on("data", (bytes) => (log += bytes));
  const ended = once(browser, "exit");
  const ended_early = ended.then(() => assert.fail(`Chromium ended too soon:\n${log}`));

  const waiting = [];
  let unread = "";
  browser.stdio[4].on("data", (bytes) => {
    const messages = (unread + bytes).split("\0");
    unread = messages.pop();
    for (const { id, result } of messages.map((text) => JSON.parse(text))) waiting[id]?.(result);
  });

  function send(method, params, sessionId) {
    const reply = new Promise((resolve) => {
      const id = waiting.push(resolve) - 1;
      browser.stdio[3].write(JSON.stringify({ id, method, params, sessionId }) + "\0");
    });

    return Promise.race([reply, ended_early]);
  }

  try {
    const url = `http://127.0.0.1:${server.address().port}/`;
    const { targetId } = await send("Target.createTarget", { url });
    const { sessionId } = await send("Target.attachToTarget", { targetId, flatten: true });
    return await steps({
      run: async (expression) =>
        (await send("Runtime.evaluate", { expression }, sessionId))?.result.value,
      send: (method, params) => send(method, params, sessionId),
      type: (text) => send("Input.insertText", { text }, sessionId),
    });
  } finally {
    const is_running = browser.exitCode === null && browser.signalCode === null;
    if (is_running) process.kill(-browser.pid, "SIGKILL");
    await ended;
  }
}

// Gives what the expression comes to, once that's what was expected or the time is up.
export async function settle(page, expression, expected) {
  const deadline = Date.now() + 20_000;
  while ((await page.run(expression)) !== expected && Date.now() < deadline) await sleep(100);
  return page.run(expression);
}

// Gives `use` a function that makes a visit. All of its visits share one new profile.
export async function with_site(use) {
  const server = createServer(serve).listen(0, "127.0.0.1");
  await once(server, "listening");
  const profile = mkdtempSync(join(tmpdir(), "sieve-"));
  try {
    await use((steps) => visit(server, profile, steps));
  } finally {
    server.close();
    rmSync(profile, { recursive: true, maxRetries: 5 });
  }
}
