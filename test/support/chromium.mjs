// Drives the built site in Chromium, for what a page test can't do, such as putting a tab to
// sleep or restoring a session.
import { spawn } from "node:child_process";
import { once } from "node:events";
import { mkdir, mkdtemp, readFile, rm, writeFile } from "node:fs/promises";
import { createServer } from "node:http";
import { tmpdir } from "node:os";
import { extname, join } from "node:path";
import { setTimeout as sleep } from "node:timers/promises";

const types = { ".html": "text/html", ".js": "text/javascript", ".svg": "image/svg+xml" };

// Other pages of the site. Each has a link to no. 12, and the second has it loaded ahead of time.
const links = `<!doctype html><title>Links</title><a href="/?stem=12">No. 12</a>`;
const rules = `<script type="speculationrules">{"prerender":[{"urls":["/?stem=12"]}]}</script>`;
const otherPages = { "/links": links, "/prerenders": links + rules };

// Returns the first answer that's true, and takes an error to mean that the page is still loading.
export async function until(what, ask) {
  let last;
  for (const end = Date.now() + 30_000; Date.now() < end; await sleep(50)) {
    try {
      if ((last = await ask())) return last;
    } catch (error) {
      last = error.message;
    }
  }

  throw new Error(`gave up waiting for ${what}: ${last}`);
}

export class Browser {
  isOffline = false;
  #isPrerendering = false;
  #replies = new Map();
  #lastId = 0;

  // Runs the steps in a new browser, with a server of its own.
  static async run(steps) {
    const browser = new Browser();
    const server = createServer((request, response) => browser.#serve(request, response));
    await once(server.listen(0, "127.0.0.1"), "listening");
    browser.origin = `http://127.0.0.1:${server.address().port}`;
    browser.profile = await mkdtemp(join(tmpdir(), "stem-"));
    try {
      await browser.#prepareProfile();
      browser.#start("about:blank");
      await steps(browser);
    } finally {
      await browser.#quit();
      server.close();
      await rm(browser.profile, { recursive: true, maxRetries: 10 });
    }
  }

  // These allow chrome://discards, and loading pages ahead of time.
  async #prepareProfile() {
    await mkdir(join(this.profile, "Default"));
    await writeFile(join(this.profile, "Default/Preferences"), `{"net":{"network_prediction_options":0}}`);
    await writeFile(join(this.profile, "Local State"), `{"internal_only_uis_enabled":true}`);
  }

  async #serve(request, response) {
    if (this.isOffline) return request.socket.destroy();
    const { pathname } = new URL(request.url, this.origin);
    if (pathname.endsWith(".js") && request.headers["sec-purpose"]?.includes("prerender")) {
      this.#isPrerendering = true;
    }

    const file = pathname == "/" ? "index.html" : pathname;
    const body = otherPages[pathname] ?? await readFile(join(process.env.SITE, file)).catch(() => {});
    const type = types[extname(file)] ?? "text/html";
    response.writeHead(body ? 200 : 404, { "content-type": type, "cache-control": "no-cache" });
    response.end(body);
  }

  #start(opening) {
    const program = process.env.CHROME_PATH ?? process.env.CHROME ?? "chromium";
    this.process = spawn(program, [
      "--headless",
      "--no-sandbox",
      "--no-first-run",
      "--disable-background-networking",
      "--disable-auto-reload",
      "--remote-debugging-pipe",
      `--user-data-dir=${this.profile}`,
      opening,
    ], { stdio: ["ignore", "ignore", "ignore", "pipe", "pipe"] });
    this.exit = once(this.process, "exit");

    let unread = "";
    this.process.stdio[4].setEncoding("utf8").on("data", text => {
      const messages = (unread + text).split("\0");
      unread = messages.pop();
      for (const reply of messages.map(it => JSON.parse(it))) this.#replies.get(reply.id)?.(reply);
    });
  }

  async #quit() {
    await this.send("Browser.close").catch(() => this.process.kill());
    await this.exit;
  }

  send(method, params = {}, sessionId) {
    const id = ++this.#lastId;
    this.process.stdio[3].write(JSON.stringify({ id, method, params, sessionId }) + "\0");
    return new Promise((resolve, reject) => {
      setTimeout(() => reject(new Error(`no reply to ${method}`)), 10_000).unref();
      this.#replies.set(id, ({ result, error }) => error ? reject(new Error(error.message)) : resolve(result));
    });
  }

  async #targets(type) {
    const { targetInfos } = await this.send("Target.getTargets", { filter: [{ type }] });
    return targetInfos.filter(it => it.url.startsWith(this.origin));
  }

  async open(address, { background = false } = {}) {
    const url = new URL(address, this.origin).href;
    return new Tab(this, (await this.send("Target.createTarget", { url, background })).targetId);
  }

  // Returns a tab whose link to no. 12 has been loaded out of sight, and has had time to run.
  async prerender() {
    const tab = await this.open("/prerenders");
    await until("the link to be prerendered", () => this.#isPrerendering);
    await sleep(1000);
    return tab;
  }

  // Switches to each of the site's tabs in turn, which wakes it, and returns them.
  async showAll(count) {
    await until("the tabs", async () => (await this.#targets("tab")).length == count);
    for (const { targetId } of await this.#targets("tab")) {
      await this.send("Target.activateTarget", { targetId });
      await sleep(200);
    }

    await until("their pages", async () => (await this.#targets("page")).length == count);
    return (await this.#targets("page")).map(it => new Tab(this, it.targetId));
  }

  // Discards the tab that's at this address, as the browser does to save memory. The page that
  // does so stays open, since closing it would show that tab again.
  async putToSleep(address) {
    const page = await this.open("chrome://discards");
    await until("a tab to be discarded", () => page.run(`import("/discards.js").then(async module => {
      const provider = module.getOrCreateDetailsProvider();
      const { infos } = await provider.getTabDiscardsInfo();
      const tab = infos.find(it => it.tabUrl == "${this.origin + address}");
      if (tab.discardCount == 0) await provider.discardById(tab.id, 2);
      return tab.discardCount > 0;
    })`));
  }

  async quitAndRestore() {
    await this.#quit();
    this.#start("--restore-last-session");
  }
}

class Tab {
  constructor(browser, targetId) {
    this.browser = browser;
    this.targetId = targetId;
  }

  // A tab that's being debugged is never put to sleep and prerenders nothing, so this lets it go.
  async send(method, params) {
    const { browser, targetId } = this;
    const { sessionId } = await browser.send("Target.attachToTarget", { targetId, flatten: true });
    try {
      return await browser.send(method, params, sessionId);
    } finally {
      await browser.send("Target.detachFromTarget", { sessionId }).catch(() => {});
    }
  }

  async run(expression) {
    const options = { returnByValue: true, awaitPromise: true, userGesture: true };
    const { result, exceptionDetails } = await this.send("Runtime.evaluate", { expression, ...options });
    if (exceptionDetails) throw new Error(result.description);
    return result.value;
  }

  async type(address) {
    await this.send("Page.navigate", { url: this.browser.origin + address, transitionType: "typed" });
    await until(address, () => this.run(`document.readyState == "complete"`));
  }

  show() {
    return this.browser.send("Target.activateTarget", { targetId: this.targetId });
  }

  reload() {
    return this.send("Page.reload");
  }

  // Goes Back for -1, and Forward for 1.
  async go(steps) {
    await this.show();
    const { currentIndex, entries } = await until("its history", () => this.send("Page.getNavigationHistory"));
    await this.send("Page.navigateToHistoryEntry", { entryId: entries[currentIndex + steps].id });
  }

  // Presses a button or a link, once it's there.
  press(label) {
    return until(label, () => this.run(`{
      const control = [...document.querySelectorAll("button:enabled, a")]
        .find(it => (it.ariaLabel ?? it.textContent) == "${label}");
      control?.click();
      control != null;
    }`));
  }
}
