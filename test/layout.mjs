#!/usr/bin/env node
// Measures the built page in Chromium. This is a script because a page test can't set the browser's
// default font size.
import { spawn } from "node:child_process";
import { once } from "node:events";
import { mkdtemp, readFile, rm } from "node:fs/promises";
import { createServer } from "node:http";
import { tmpdir } from "node:os";
import { extname, join } from "node:path";

// Each is a font size, a width and a height.
const windows = [[24, 820, 700], [24, 761, 700], [24, 390, 800], [24, 320, 480], [20, 768, 700]];

// The functions from here to `main` run in the page.

// Lets the ride go at 15 times its speed, and stop when it's told to.
function takeOverClock() {
  const request = window.requestAnimationFrame;
  let now = 0, last;
  window.requestAnimationFrame = (callback) => request((time) => {
    if (time !== last && !window.isStopped) now += 250;
    last = time;
    callback(now);
  });
}

async function fillPage() {
  const find = (selector) => document.querySelector(selector);
  const frame = () => new Promise(requestAnimationFrame);
  const type = async (name, text) => {
    const field = find(`[aria-label="${name}"]`);
    field.value = text;
    field.dispatchEvent(new Event("input", { bubbles: true }));
    await frame();
  };

  while (!find(".no-gpu")) await frame();
  await type("Road roughness", 55);
  await type("Reading speed", 120);
  await type("Hand anchor", 100);
  await type("Your message", "Dear Oda");
  window.isStopped = true;
}

// Returns a sentence for each thing that's wrong.
function findFaults() {
  const all = (selector) => [...document.querySelectorAll(selector)];
  const faults = [];

  const field = document.querySelector("form input"), style = getComputedStyle(field);
  const pen = document.createElement("canvas").getContext("2d");
  pen.font = `${style.fontSize} ${style.fontFamily}`;
  const room = field.clientWidth - parseFloat(style.paddingLeft) - parseFloat(style.paddingRight);
  if (room < pen.measureText("W".repeat(10)).width) faults.push("the field can't show ten letters");

  for (const label of all("label")) {
    if (label.scrollWidth > label.clientWidth) faults.push(`"${label.textContent}" spills out`);
  }

  return faults;
}

async function main() {
  const server = await serve(process.env.SITE);
  const tab = await openTab();
  const faults = [];
  try {
    await tab.send("Page.enable");
    await tab.send("Page.addScriptToEvaluateOnNewDocument", { source: `(${takeOverClock})()` });
    await tab.send("Page.navigate", { url: `http://127.0.0.1:${server.address().port}/` });
    await tab.run(fillPage);
    for (const [font, width, height] of windows) {
      await tab.send("Page.setFontSizes", { fontSizes: { standard: font } });
      await tab.send("Emulation.setDeviceMetricsOverride", {
        width, height, deviceScaleFactor: 1, mobile: false,
      });
      for (const fault of await tab.run(findFaults)) {
        faults.push(`font ${font}, ${width} by ${height}: ${fault}`);
      }
    }
  } finally {
    await tab.close();
    server.close();
  }

  for (const fault of faults.slice(0, 20)) console.log(fault);
  console.log(`${faults.length} faults`);
  process.exit(faults.length === 0 ? 0 : 1);
}

async function serve(site) {
  const types = { ".html": "text/html", ".js": "text/javascript", ".css": "text/css" };
  const server = createServer(async (request, response) => {
    const path = join(site, request.url === "/" ? "index.html" : request.url);
    const body = await readFile(path).catch(() => null);
    response.writeHead(body ? 200 : 404, { "content-type": types[extname(path)] ?? "text/plain" });
    response.end(body);
  });
  await once(server.listen(0, "127.0.0.1"), "listening");
  return server;
}

// Speaks Chromium's DevTools protocol over a pipe. Chromium ends when that closes.
async function openTab() {
  const profile = await mkdtemp(join(tmpdir(), "layout-"));
  const flags = ["--headless", "--disable-gpu", "--remote-debugging-pipe", `--user-data-dir=${profile}`];
  if (process.env.STET_NO_BROWSER_SANDBOX === "1") flags.push("--no-sandbox");
  const chromium = spawn(process.env.CHROME ?? process.env.CHROME_PATH ?? "chromium", flags, {
    stdio: ["ignore", "ignore", "ignore", "pipe", "pipe"],
  });

  const waiting = new Map();
  let id = 0, unread = "", sessionId;
  chromium.stdio[4].setEncoding("utf8").on("data", (text) => {
    const parts = (unread + text).split("\0");
    unread = parts.pop();
    for (const reply of parts.map((part) => JSON.parse(part))) waiting.get(reply.id)?.(reply);
  });

  async function send(method, params = {}) {
    chromium.stdio[3].write(JSON.stringify({ id: ++id, method, params, sessionId }) + "\0");
    const { result, error } = await new Promise((resolve) => waiting.set(id, resolve));
    if (error) throw new Error(`${method}: ${error.message}`);
    return result;
  }

  async function run(code, argument) {
    const { result, exceptionDetails } = await send("Runtime.evaluate", {
      expression: `(${code})(${JSON.stringify(argument)})`, awaitPromise: true, returnByValue: true,
    });
    if (exceptionDetails) throw new Error(result.description);
    return result.value;
  }

  async function close() {
    chromium.kill();
    await once(chromium, "exit");
    await rm(profile, { recursive: true, force: true, maxRetries: 10 });
  }

  const { targetId } = await send("Target.createTarget", { url: "about:blank" });
  ({ sessionId } = await send("Target.attachToTarget", { targetId, flatten: true }));
  return { send, run, close };
}

setTimeout(() => { throw new Error("it didn't finish in ten minutes"); }, 600_000);
await main();
