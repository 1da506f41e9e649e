#!/usr/bin/env node
// Measures the built page in Chromium. This is a script because a page test can't set the browser's
// default font size.
import { spawn } from "node:child_process";
import { once } from "node:events";
import { mkdtemp, readFile, rm } from "node:fs/promises";
import { createServer } from "node:http";
import { tmpdir } from "node:os";
import { extname, join } from "node:path";

// Each is a font size, a width and a height.
function* windows() {
  yield* [[24, 820, 700], [24, 761, 700], [24, 390, 800], [24, 320, 480], [20, 768, 700]];
  yield* [[16, 320, 320], [16, 320, 480], [16, 568, 320], [16, 390, 800], [24, 320, 320]];

  // The same draws on every run. They favor small windows, where there's least room.
  let seed = 1;
  const draw = () => (seed = seed * 48271 % 2147483647) / 2147483647;
  const side = (most) => Math.round(320 * (most / 320) ** (draw() ** 1.5));
  for (let k = 0; k < Number(process.env.WINDOWS ?? 500); k++) {
    yield [16 + Math.floor(draw() ** 2 * 9), side(1920), side(1200)];
  }
}

// The functions from here to `main` run in the page.

// Lets the ride go at 15 times its speed, and stop when it's told to.
function takeOverClock() {
  const request = window.requestAnimationFrame;
  let now = 0, last;
  window.requestAnimationFrame = (callback) => request((time) => {
    if (time !== last && !window.isStopped) now += 250;
    last = time;
    callback(now);
  });
}

// Gives each label and notice its longest words, and maybe shows the longest refusal.
async function fillPage(isRefused) {
  const find = (selector) => document.querySelector(selector);
  const all = (selector) => document.querySelectorAll(selector);
  const frame = () => new Promise(requestAnimationFrame);
  const type = async (name, text) => {
    const field = find(`[aria-label="${name}"]`);
    field.value = text;
    field.dispatchEvent(new Event("input", { bubbles: true }));
    await frame();
  };

  while (!find(".no-gpu")) await frame();
  await type("Road roughness", 55);
  await type("Reading speed", 120);
  await type("Hand anchor", 100);
  find("[role=switch]").click();
  for (const text of [...Array(13).fill('5"'), ...isRefused ? ["\u200b"] : []]) {
    await type("Your message", text);
    find("form").requestSubmit();
    await frame();
  }

  while (!find("#waiting b")) await frame();
  while (!find("#stop").textContent.includes("The Fairground")) await frame();
  for (let k = 0; k < 4; k++) all(".guide button")[1].click();
  while (!find("#caption").textContent.includes("faces neither way")) await frame();
  window.isStopped = true;
}

// Returns a sentence for each thing that's wrong.
function findFaults() {
  const all = (selector) => [...document.querySelectorAll(selector)];
  const page = document.documentElement, faults = [];
  scrollTo(0, 0);
  if (page.scrollWidth > page.clientWidth) faults.push("the page scrolls sideways");

  const field = document.querySelector("form input"), style = getComputedStyle(field);
  const pen = document.createElement("canvas").getContext("2d");
  pen.font = `${style.fontSize} ${style.fontFamily}`;
  const room = field.clientWidth - parseFloat(style.paddingLeft) - parseFloat(style.paddingRight);
  if (room < pen.measureText("W".repeat(10)).width) faults.push("the field can't show ten letters");

  for (const label of all("label")) {
    if (label.scrollWidth > label.clientWidth) faults.push(`"${label.textContent}" spills out`);
  }

  // Each line of text, each control and each dark backing, with the room that it takes.
  const parts = [];
  const add = (element, { left, top, right, bottom }, spread = 0) => parts.push({
    element,
    name: `"${element.ariaLabel ?? (element.textContent || element.role)}"`,
    left: left - spread, top: top - spread, right: right + spread, bottom: bottom + spread,
  });
  for (const element of all("main *:not(.no-gpu *)")) {
    if (element.matches("input, button, .alert, .no-gpu")) add(element, element.getBoundingClientRect());
    const lengths = getComputedStyle(element).boxShadow.match(/[\d.]+(?=px)/g);
    if (lengths && element.matches("label, p, b")) {
      for (const box of element.getClientRects()) add(element, box, Number(lengths[2]) + Number(lengths[3]));
    }

    for (const text of element.childNodes) {
      if (text.nodeType !== Node.TEXT_NODE) continue;
      const range = new Range();
      range.selectNode(text);
      for (const box of range.getClientRects()) add(element, box);
    }
  }

  // Her dots and her print, placed as in picture.stet. The text that stands in for them can be there.
  const picture = document.querySelector("canvas").getBoundingClientRect();
  const scale = Math.min(picture.width / 104, picture.height / 112);
  const finger = picture.top + picture.height * 0.65 + 112 * 0.11 * scale;
  const band = { left: picture.left, right: picture.right, top: finger - 7 * scale, bottom: finger + 19 * scale };
  if (scale < 1) faults.push("the picture is too small to make out");

  const overlap = (a, b) =>
    Math.min(a.right, b.right) - Math.max(a.left, b.left) > 0.1
    && Math.min(a.bottom, b.bottom) - Math.max(a.top, b.top) > 0.1;
  const wholeOf = (part) => part.element.closest("label, p, h1") ?? part.element;
  for (const [k, part] of parts.entries()) {
    if (part.left < 0 || part.top < 0 || part.right > page.clientWidth) faults.push(`${part.name} is off the page`);
    if (!part.element.matches(".no-gpu") && overlap(part, band)) faults.push(`${part.name} covers her line`);
    for (const other of parts.slice(0, k)) {
      if (wholeOf(part) !== wholeOf(other) && overlap(part, other)) faults.push(`${part.name} covers ${other.name}`);
    }
  }

  for (const control of all("input, button")) {
    control.scrollIntoView({ block: "center", behavior: "instant" });
    const { x, y, width, height } = control.getBoundingClientRect();
    if (document.elementFromPoint(x + width / 2, y + height / 2) !== control) {
      faults.push(`${parts.find((part) => part.element === control).name} can't be reached`);
    }
  }

  return [...new Set(faults)];
}

async function main() {
  const server = await serve(process.env.SITE);
  const tab = await openTab();
  const faults = [];
  try {
    await tab.send("Page.enable");
    await tab.send("Page.addScriptToEvaluateOnNewDocument", { source: `(${takeOverClock})()` });
    for (const isRefused of [false, true]) {
      await tab.send("Page.navigate", { url: `http://127.0.0.1:${server.address().port}/` });
      await tab.run(fillPage, isRefused);
      for (const isTouch of [false, true]) {
        await tab.send("Emulation.setTouchEmulationEnabled", { enabled: isTouch });
        for (const [font, width, height] of windows()) {
          await tab.send("Page.setFontSizes", { fontSizes: { standard: font } });
          await tab.send("Emulation.setDeviceMetricsOverride", {
            width, height, deviceScaleFactor: 1, mobile: false,
          });
          const where = `font ${font}, ${width} by ${height}`
            + (isTouch ? ", touch" : "") + (isRefused ? ", refused" : "");
          for (const fault of await tab.run(findFaults)) faults.push(`${where}: ${fault}`);
        }
      }
    }
  } finally {
    await tab.close();
    server.close();
  }

  for (const fault of faults.slice(0, 20)) console.log(fault);
  console.log(`${faults.length} faults`);
  process.exit(faults.length === 0 ? 0 : 1);
}

async function serve(site) {
  const types = { ".html": "text/html", ".js": "text/javascript", ".css": "text/css" };
  const server = createServer(async (request, response) => {
    const path = join(site, request.url === "/" ? "index.html" : request.url);
    const body = await readFile(path).catch(() => null);
    response.writeHead(body ? 200 : 404, { "content-type": types[extname(path)] ?? "text/plain" });
    response.end(body);
  });
  await once(server.listen(0, "127.0.0.1"), "listening");
  return server;
}

// Speaks Chromium's DevTools protocol over a pipe. Chromium ends when that closes.
async function openTab() {
  const profile = await mkdtemp(join(tmpdir(), "layout-"));
  const flags = ["--headless", "--disable-gpu", "--remote-debugging-pipe", `--user-data-dir=${profile}`];
  if (process.env.STET_NO_BROWSER_SANDBOX === "1") flags.push("--no-sandbox");
  const chromium = spawn(process.env.CHROME ?? process.env.CHROME_PATH ?? "chromium", flags, {
    stdio: ["ignore", "ignore", "ignore", "pipe", "pipe"],
  });

  const waiting = new Map();
  let id = 0, unread = "", sessionId;
  chromium.stdio[4].setEncoding("utf8").on("data", (text) => {
    const parts = (unread + text).split("\0");
    unread = parts.pop();
    for (const reply of parts.map((part) => JSON.parse(part))) waiting.get(reply.id)?.(reply);
  });

  async function send(method, params = {}) {
    chromium.stdio[3].write(JSON.stringify({ id: ++id, method, params, sessionId }) + "\0");
    const { result, error } = await new Promise((resolve) => waiting.set(id, resolve));
    if (error) throw new Error(`${method}: ${error.message}`);
    return result;
  }

  async function run(code, argument) {
    const { result, exceptionDetails } = await send("Runtime.evaluate", {
      expression: `(${code})(${JSON.stringify(argument)})`, awaitPromise: true, returnByValue: true,
    });
    if (exceptionDetails) throw new Error(result.description);
    return result.value;
  }

  async function close() {
    chromium.kill();
    await once(chromium, "exit");
    await rm(profile, { recursive: true, force: true, maxRetries: 10 });
  }

  const { targetId } = await send("Target.createTarget", { url: "about:blank" });
  ({ sessionId } = await send("Target.attachToTarget", { targetId, flatten: true }));
  return { send, run, close };
}

setTimeout(() => { throw new Error("it didn't finish in ten minutes"); }, 600_000);
await main();
