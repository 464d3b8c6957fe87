// Serves the built site from a subfolder on the loopback address, and opens it in Chromium.
import { spawn } from "node:child_process";
import { once } from "node:events";
import { mkdtempSync, readFileSync, rmSync } from "node:fs";
import { createServer } from "node:http";
import { tmpdir } from "node:os";
import { extname, join } from "node:path";
import { setTimeout as sleep } from "node:timers/promises";

const types = { ".html": "text/html", ".js": "text/javascript", ".svg": "image/svg+xml" };

async function serve(site) {
  const server = createServer((request, response) => {
    const name = new URL(request.url, "http://site").pathname.replace("/coder/", "") || "index.html";
    try {
      const body = readFileSync(join(site, name));
      response.writeHead(200, { "content-type": types[extname(name)] ?? "text/plain" }).end(body);
    } catch {
      response.writeHead(404).end();
    }
  });
  await once(server.listen(0, "127.0.0.1"), "listening");
  return server;
}

// Returns a function that sends a command of the DevTools protocol, and waits for its answer.
function connect(chromium) {
  const waiting = new Map();
  let unread = "";
  let sent = 0;
  chromium.stdio[4].setEncoding("utf8").on("data", (chunk) => {
    const messages = (unread + chunk).split("\0");
    unread = messages.pop();
    for (const message of messages.map((text) => JSON.parse(text))) waiting.get(message.id)?.(message);
  });
  return async (method, params, sessionId) => {
    chromium.stdio[3].write(JSON.stringify({ id: ++sent, method, params, sessionId }) + "\0");
    const answer = await new Promise((resolve) => waiting.set(sent, resolve));
    if (answer.error) throw new Error(`${method}: ${answer.error.message}`);
    return answer.result;
  };
}

function tabFor(send) {
  const run = async (expression) => {
    const options = { expression, awaitPromise: true, returnByValue: true, userGesture: true };
    const { result, exceptionDetails } = await send("Runtime.evaluate", options);
    if (exceptionDetails) throw new Error(`${expression}: ${result.description}`);
    return result.value;
  };
  const until = async (condition) => {
    for (let tries = 0; tries < 600; tries++) {
      if (await run(`Boolean(${condition})`).catch(() => false)) return;
      await sleep(50);
    }
    throw new Error(`This never came true: ${condition}`);
  };
  const click = async (label) => {
    const control = `[...document.querySelectorAll("a, button:enabled")]
      .find((it) => (it.ariaLabel ?? it.textContent.trim()) === ${JSON.stringify(label)})`;
    await until(control);
    await run(`${control}.click()`);
  };
  const chooseFile = async (file) => {
    const expression = `document.querySelector("input[type=file]")`;
    await until(expression);
    const { result } = await send("Runtime.evaluate", { expression });
    await send("DOM.setFileInputFiles", { objectId: result.objectId, files: [file] });
  };
  const dropFile = async (file) => {
    const { x, y } = await run(`document.querySelector(".drop-zone").getBoundingClientRect().toJSON()`);
    const data = { items: [], files: [file], dragOperationsMask: 1 };
    for (const type of ["dragEnter", "dragOver", "drop"]) {
      await send("Input.dispatchDragEvent", { type, x: x + 20, y: y + 20, data });
    }
  };
  return { send, run, until, click, chooseFile, dropFile };
}

// Calls `steps` with a tab that shows the site, and with a folder for its own files.
export async function withTab(steps) {
  const folder = mkdtempSync(join(tmpdir(), "coder-"));
  const server = await serve(process.env.SITE);
  const flags = ["--headless", "--remote-debugging-pipe", "--mute-audio", `--user-data-dir=${folder}`];
  if (process.getuid() === 0) flags.push("--no-sandbox"); // Chromium has no sandbox for root.
  const stdio = ["ignore", "ignore", "ignore", "pipe", "pipe"];
  const chromium = spawn(process.env.CHROME_PATH ?? "chromium", flags, { stdio, timeout: 120_000 });
  const exited = once(chromium, "exit");
  try {
    const send = connect(chromium);
    const url = `http://127.0.0.1:${server.address().port}/coder/`;
    const { targetId } = await send("Target.createTarget", { url });
    const { sessionId } = await send("Target.attachToTarget", { targetId, flatten: true });
    await steps(tabFor((method, params) => send(method, params, sessionId)), folder);
  } finally {
    chromium.kill();
    await exited;
    server.close();
    try {
      rmSync(folder, { recursive: true, maxRetries: 10 });
    } catch {
      // One of Chromium's helpers may still be writing there, which is no reason to fail.
    }
  }
}
