// Drives the built page in real windows of Chromium, on the real clock. Each has its own process
// and its own copy of the storage, which can fall behind as it never does in a page test.
import assert from "node:assert/strict";
import { spawn } from "node:child_process";
import { once } from "node:events";
import fs from "node:fs";
import http from "node:http";
import os from "node:os";
import path from "node:path";
import { after } from "node:test";
import { setTimeout as sleep } from "node:timers/promises";
import { isDeepStrictEqual } from "node:util";
import { range } from "./frames.mjs";

// A request for /hold isn't answered here, but by `whileBusy`.
const server = http.createServer((request, response) => {
  if (request.url == "/hold") return server.emit("hold", response);
  const file = path.join(process.env.SITE, request.url == "/" ? "index.html" : request.url);
  response.setHeader("content-type", file.endsWith(".js") ? "text/javascript" : "text/html");
  response.end(fs.existsSync(file) ? fs.readFileSync(file) : "<main></main>");
}).listen(0, "127.0.0.1").unref();

// Chromium won't start as root unless its sandbox is off, and here it only loads our own page.
// Anyone else keeps the sandbox, unless they turn it off as they would for `stet test`.
const hasNoSandbox = process.getuid?.() == 0 || process.env.STET_NO_BROWSER_SANDBOX == "1";

const profile = fs.mkdtempSync(path.join(os.tmpdir(), "coral-"));
const chromium = spawn(
  process.env.CHROME_PATH ?? "chromium",
  ["--headless", "--remote-debugging-pipe", `--user-data-dir=${profile}`, ...hasNoSandbox ? ["--no-sandbox"] : []],
  { stdio: ["ignore", "ignore", "ignore", "pipe", "pipe"] },
);

const replies = new Map();
let unread = "";
chromium.stdio[4].setEncoding("utf8").on("data", text => {
  const messages = (unread + text).split("\0");
  unread = messages.pop();
  for (const message of messages.map(it => JSON.parse(it))) replies.get(message.id)?.(message);
});

function send(method, params = {}, sessionId) {
  const id = replies.size + 1;
  chromium.stdio[3].write(JSON.stringify({ id, method, params, sessionId }) + "\0");
  return new Promise((resolve, reject) => {
    replies.set(id, ({ result, error }) => error ? reject(new Error(error.message)) : resolve(result));
  });
}

after(async () => {
  send("Browser.close");
  await once(chromium, "exit");
  server.closeAllConnections();
  fs.rmSync(profile, { recursive: true, force: true, maxRetries: 5 });
});

// What a script in a window can call.
const helpers = `
  const all = selector => [...document.querySelectorAll(selector)];
  const texts = selector => all(selector).map(it => it.textContent.trim());
  const press = (label, selector = "button") =>
    all(selector).findLast(it => it.textContent.trim() == label).click();
`;

// Each of these is a script that reads one thing from the page.
const readings = {
  title: `texts("hgroup h2")[0]`,
  goals: `texts(".goals p").join().match(/\\d+/g).map(Number)`,
  ties: `all(".tie").map(it => it.ariaLabel.split(": ")[1])`,
  best: `texts(".best p").join()`,
  stars: `all("[role=tab]").slice(0, 2).map(it => it.querySelectorAll(".earned").length)`,
  frames: `press("My frames"); await null; const names = texts(".mine .name"); press("Close"); names.sort()`,
};

class Window {
  constructor(session) { this.session = session; }

  async run(script) {
    const { result, exceptionDetails } = await send(
      "Runtime.evaluate",
      { expression: `{ ${helpers} ${script} }`, replMode: true, returnByValue: true },
      this.session,
    );
    if (exceptionDetails) throw new Error(exceptionDetails.exception.description);
    return result.value;
  }

  // Waits until a script gives this answer.
  async becomes(script, expected) {
    const deadline = Date.now() + 20_000;
    for (;;) {
      const found = await this.run(script).catch(error => error.message);
      if (isDeepStrictEqual(found, expected)) return;
      if (Date.now() > deadline) assert.deepEqual(found, expected, script);
      await sleep(25);
    }
  }

  async shows(expected) {
    for (const name in expected) await this.becomes(readings[name], expected[name]);
  }

  async press(...labels) {
    for (const label of labels) await this.becomes(`press("${label}"); true`, true);
  }

  async load(method, params) {
    await this.run("window.isOld = true");
    await send(method, params, this.session);
    await this.becomes(`!window.isOld && all("main").length`, 1);
  }

  visit(address = "") {
    return this.load("Page.navigate", { url: `http://127.0.0.1:${server.address().port}/${address}` });
  }

  reload() { return this.load("Page.reload"); }

  // The five years then pass at once.
  reduceMotion() {
    const features = [{ name: "prefers-reduced-motion", value: "reduce" }];
    return send("Emulation.setEmulatedMedia", { features }, this.session);
  }

  // Runs `first`, keeps this window busy until `meanwhile` is over, and runs `last` before it hears
  // any news. An earlier save is left to finish, so that only `first` can be holding a turn.
  async whileBusy(meanwhile, { first = "", last = "" }) {
    await this.becomes("Object.values(await navigator.locks.query()).flat()", []);
    const held = once(server, "hold");
    const finished = this.run(`
      ${first};
      const request = new XMLHttpRequest();
      request.open("GET", "/hold", false);
      request.send();
      ${last}
    `);
    const [response] = await held;
    await meanwhile().finally(() => response.end());
    await finished;
  }
}

// Gives two blank windows of a fresh browser, whose My frames has these. They close with the test.
export async function twoWindows(test, frames) {
  const { browserContextId } = await send("Target.createBrowserContext");
  test.after(() => send("Target.disposeBrowserContext", { browserContextId }));
  const windows = [];
  for (const _ of range(2)) {
    const { targetId } =
      await send("Target.createTarget", { url: "about:blank", browserContextId, newWindow: true });
    const { sessionId } = await send("Target.attachToTarget", { targetId, flatten: true });
    windows.push(new Window(sessionId));
    await windows.at(-1).visit("blank");
  }

  const text = JSON.stringify(JSON.stringify({ frames }));
  await windows[0].run(`localStorage["coral-frame-made"] = ${text}`);
  await windows[1].becomes("localStorage.length", 1);
  return windows;
}
