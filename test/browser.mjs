// Drives the built site in Chromium, for what a page test can't do: make a screen's code come late.
import { spawn } from "node:child_process";
import { existsSync, mkdtempSync, readFileSync, rmSync } from "node:fs";
import { createServer } from "node:http";
import { tmpdir } from "node:os";
import { extname, join } from "node:path";
import { setTimeout as sleep } from "node:timers/promises";

const mediaTypes = { ".html": "text/html", ".js": "text/javascript", ".svg": "image/svg+xml" };

// Nothing is cached, so each visit downloads all of its code.
async function serve() {
  const server = createServer(async (request, response) => {
    const path = new URL(request.url, "http://site").pathname;
    const isFile = extname(path) && existsSync(join(process.env.SITE, path));
    const file = join(process.env.SITE, isFile ? path : "index.html");
    const headers = { "content-type": mediaTypes[extname(file)], "cache-control": "no-store" };
    const body = readFileSync(file);
    if (server.held && extname(file) == ".js" && body.includes(server.held.text)) await server.held.end;
    response.writeHead(200, headers).end(body);
  });
  await new Promise(done => server.listen(0, "127.0.0.1", done));
  return server;
}

function startChromium(profile) {
  const flags = ["--headless", "--remote-debugging-pipe", `--user-data-dir=${profile}`];
  if (process.env.STET_NO_BROWSER_SANDBOX) flags.push("--no-sandbox");
  const child = spawn(process.env.CHROME_PATH ?? "chromium", flags, {
    stdio: ["ignore", "ignore", "ignore", "pipe", "pipe"],
  });

  const replies = new Map();
  let unread = "";
  child.stdio[4].setEncoding("utf8").on("data", text => {
    const messages = (unread + text).split("\0");
    unread = messages.pop();
    for (const message of messages.map(it => JSON.parse(it))) replies.get(message.id)?.(message);
  });

  const send = (method, params, sessionId) => new Promise((resolve, reject) => {
    const id = replies.size + 1;
    replies.set(id, ({ result, error }) => error ? reject(Error(error.message)) : resolve(result));
    child.stdio[3].write(JSON.stringify({ id, method, params, sessionId }) + "\0");
  });
  return { send, exited: new Promise(done => child.on("exit", done)) };
}

// These two run in the page.
function labeled(label) {
  return [...document.querySelectorAll("a, button, label, [role=menuitem]")]
    .find(it => (it.ariaLabel ?? it.innerText).trim().split("\n")[0] == label);
}

function setClock(start) {
  const ahead = start - Date.now();
  globalThis.Date = class extends Date {
    constructor(...parts) { super(...(parts.length ? parts : [new.target.now()])); }
    static now() { return super.now() + ahead; }
  };
}

class Tab {
  constructor(send, server) { Object.assign(this, { send, server }); }

  async run(code, ...values) {
    const expression = `${labeled}; (${code})(...${JSON.stringify(values)})`;
    const reply = await this.send("Runtime.evaluate", { expression, returnByValue: true });
    if (reply.exceptionDetails) throw Error(reply.result.description);
    return reply.result.value;
  }

  async waitFor(what, condition) {
    for (const end = Date.now() + 90_000; !(await condition()); await sleep(50)) {
      if (Date.now() > end) throw Error(`No ${what} came: ${await this.texts("body")}`);
    }
  }

  visit(path) {
    return this.send("Page.navigate", { url: `http://127.0.0.1:${this.server.address().port}${path}` });
  }

  // Any script that has this text is kept back, until the function that's returned is called.
  holdCode(text) {
    const { promise, resolve } = Promise.withResolvers();
    this.server.held = { text, end: promise };
    return resolve;
  }

  texts(selector) {
    return this.run(selector => [...document.querySelectorAll(selector)]
      .map(it => it.innerText.replace(/\s+/g, " ").trim()), selector);
  }

  has(label) { return this.run(label => labeled(label) != null, label); }

  // It waits for the control, and then presses where it is, with the mouse.
  async click(label, times = 1) {
    await this.waitFor(label, () => this.has(label));
    const point = await this.run(label => {
      labeled(label).scrollIntoView({ block: "center", behavior: "instant" });
      const box = labeled(label).getBoundingClientRect();
      return { x: box.x + box.width / 2, y: box.y + box.height / 2 };
    }, label);
    for (let clickCount = 1; clickCount <= times; clickCount++) {
      for (const type of ["mousePressed", "mouseReleased"]) {
        await this.send("Input.dispatchMouseEvent", { type, button: "left", clickCount, ...point });
      }
    }
  }

  // For a select, the text is an option's.
  async enter(label, text) {
    await this.waitFor(label, () => this.has(label));
    await this.run((label, text) => {
      const field = labeled(label).control;
      field.value = field.options ? [...field.options].find(it => it.text == text).value : text;
      for (const type of ["input", "change"]) field.dispatchEvent(new Event(type, { bubbles: true }));
    }, label, text);
  }

  async restore(backup) {
    await this.visit("/");
    for (const label of ["Book", "Back up or restore"]) await this.click(label);
    await this.waitFor("dialog", () => this.has("Close"));
    await this.run(backup => {
      const field = document.querySelector("input[type=file]"), chosen = new DataTransfer();
      chosen.items.add(new File([backup], "backup.json", { type: "application/json" }));
      field.files = chosen.files;
      field.dispatchEvent(new Event("change", { bubbles: true }));
    }, backup);
    await this.click("Replace");
    await this.waitFor("report", async () => (await this.texts(".toast")).length > 0);
  }
}

// Gives `use` a tab in a new browser, at noon on March 13, 2027, with the hill club's book.
export async function withTab(use) {
  const profile = mkdtempSync(join(tmpdir(), "section-book-"));
  const server = await serve();
  const { send, exited } = startChromium(profile);
  try {
    const { targetId } = await send("Target.createTarget", { url: "about:blank" });
    const { sessionId } = await send("Target.attachToTarget", { targetId, flatten: true });
    const tab = new Tab((method, params) => send(method, params, sessionId), server);
    for (const part of ["Page", "Network"]) await tab.send(`${part}.enable`);
    const source = `(${setClock})(${Number(new Date(2027, 2, 13, 12))})`;
    await tab.send("Page.addScriptToEvaluateOnNewDocument", { source });
    await tab.restore(readFileSync(new URL("hill_club.json", import.meta.url), "utf8"));
    await use(tab);
  } finally {
    send("Browser.close");
    await exited;
    server.close().closeAllConnections();
    rmSync(profile, { recursive: true, maxRetries: 5 });
  }
}
