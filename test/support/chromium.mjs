// Drives the site that SITE names in real Chromium windows. A page test can't stand in for this,
// since it lets every tab finish what it's doing before the next step.
import { spawn } from "node:child_process";
import { once } from "node:events";
import { existsSync, mkdtempSync, readFileSync, rmSync } from "node:fs";
import { createServer } from "node:http";
import { tmpdir } from "node:os";
import { extname, join } from "node:path";
import { setTimeout as sleep } from "node:timers/promises";

const types = { ".html": "text/html", ".js": "text/javascript", ".css": "text/css" };

// Calls `run` with a function that opens a window on the site.
export async function withChromium(run) {
  const server = createServer((request, response) => {
    if (request.url === "/hold") return server.emit("held", response);
    const file = join(process.env.SITE, request.url === "/" ? "index.html" : request.url);
    if (!existsSync(file)) return response.writeHead(404).end();
    response.writeHead(200, { "content-type": types[extname(file)] ?? "" }).end(readFileSync(file));
  });
  await once(server.listen(0, "127.0.0.1"), "listening");

  const profile = mkdtempSync(join(tmpdir(), "hull-"));
  const flags = ["--headless", "--remote-debugging-pipe", `--user-data-dir=${profile}`];
  if (process.getuid() === 0) flags.push("--no-sandbox"); // Chromium has none for root.
  const chromium = spawn(process.env.CHROME_PATH ?? "chromium", flags, {
    stdio: ["ignore", "ignore", "ignore", "pipe", "pipe"],
  });
  const send = connect(chromium.stdio[3], chromium.stdio[4]);
  try {
    await send("Browser.setDownloadBehavior", { behavior: "deny" });
    await run(() => Window.open(send, server));
  } finally {
    send("Browser.close");
    await once(chromium, "exit");
    server.close();
    rmSync(profile, { recursive: true, maxRetries: 10 });
  }
}

// Returns a function that sends a command of the DevTools protocol, and waits for its answer.
function connect(input, output) {
  const waiting = new Map();
  let unread = "";
  output.setEncoding("utf8").on("data", (text) => {
    const messages = (unread + text).split("\0");
    unread = messages.pop();
    for (const { id, result, error } of messages.map((message) => JSON.parse(message))) {
      if (error) waiting.get(id).reject(Error(error.message));
      else waiting.get(id)?.resolve(result);
    }
  });
  return (method, params, sessionId) =>
    new Promise((resolve, reject) => {
      const id = waiting.size + 1;
      waiting.set(id, { resolve, reject });
      input.write(`${JSON.stringify({ id, method, params, sessionId })}\0`);
    });
}

class Window {
  static async open(send, server) {
    const place = { url: "about:blank", newWindow: true, width: 1400, height: 1000 };
    const { targetId } = await send("Target.createTarget", place);
    const { sessionId } = await send("Target.attachToTarget", { targetId, flatten: true });
    const window = new Window();
    window.send = (method, params) => send(method, params, sessionId);
    window.server = server;
    await window.load();
    return window;
  }

  async load() {
    await this.send("Page.navigate", { url: `http://127.0.0.1:${this.server.address().port}/` });
    await this.find("Plan");
  }

  // Runs a function in the page.
  async run(code, ...values) {
    const expression = `(${code})(...${JSON.stringify(values)})`;
    const options = { expression, returnByValue: true, awaitPromise: true };
    const { result, exceptionDetails } = await this.send("Runtime.evaluate", options);
    if (exceptionDetails) throw Error(result.description);
    return result.value;
  }

  // Waits until the page has drawn all that it has heard of.
  settle() {
    return this.run(async () => {
      await Promise.allSettled(document.getAnimations().map((animation) => animation.finished));
      await new Promise((resolve) => requestAnimationFrame(() => setTimeout(resolve, 50)));
    });
  }

  async text(selector) {
    await this.settle();
    const read = (selector) => [...document.querySelectorAll(selector)].map((it) => it.textContent);
    return (await this.run(read, selector)).join("\n");
  }

  // Waits for the control with this label, and returns its middle.
  async find(label) {
    const look = (label) => {
      const control = [...document.querySelectorAll("button, label, [role=menuitem], .name")].find(
        (it) => (it.ariaLabel ?? it.textContent.trim()) === label && it.checkVisibility(),
      );
      control?.scrollIntoView({ block: "nearest" });
      const box = control?.getBoundingClientRect();
      return box && { x: box.x + box.width / 2, y: box.y + box.height / 2 };
    };
    for (let tries = 0; tries < 300; tries++) {
      await this.settle();
      const point = await this.run(look, label);
      if (point) return point;
      await sleep(100);
    }
    throw Error(`The page has no “${label}”.`);
  }

  // A busy window gets the click at once, as it would a person's, and answers when it can.
  clickAt(point) {
    const event = (type) => ({ type, ...point, button: "left", clickCount: 1 });
    const events = [event("mousePressed"), event("mouseReleased")];
    return Promise.all(events.map((it) => this.send("Input.dispatchMouseEvent", it)));
  }

  async click(...labels) {
    for (const label of labels) await this.clickAt(await this.find(label));
  }

  // Keeps the page's thread busy, as slow drawing would, until the function that's returned is called.
  async hold() {
    const held = once(this.server, "held");
    this.run(() => {
      const request = new XMLHttpRequest();
      request.open("GET", "/hold", false);
      request.send();
    });
    const [response] = await held;
    return () => response.end();
  }

  // Replaces the plan with an empty hull, and imports these rows into it.
  async startWith(rows) {
    await this.click("Plan", "Start an empty hull", "Replace");
    const text = ["Name,Joined in,Days,Weight (kg),Grade,Thickness (mm),X,Y,Z", ...rows].join("\n");
    await this.run((text) => {
      const chosen = new DataTransfer();
      chosen.items.add(new File([text], "outline.csv"));
      const input = document.querySelector("#outline-file input");
      input.files = chosen.files;
      input.dispatchEvent(new Event("change", { bubbles: true }));
    }, text);
    await this.click("Apply");
  }
}
