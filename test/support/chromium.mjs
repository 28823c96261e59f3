// Opens the built site in Chromium, for what a page test can't ask of it.
import { spawn, spawnSync } from "node:child_process";
import { once } from "node:events";
import { existsSync, mkdtempSync, readFileSync, rmSync, writeFileSync } from "node:fs";
import { createServer } from "node:http";
import { tmpdir } from "node:os";
import { extname, join } from "node:path";
import { setTimeout as sleep } from "node:timers/promises";

const types = { ".html": "text/html", ".js": "text/javascript", ".css": "text/css" };

async function serve(site) {
  const server = createServer((request, response) => {
    const file = join(site, request.url === "/" ? "index.html" : request.url);
    if (!existsSync(file)) return response.writeHead(404).end();
    response.writeHead(200, { "content-type": types[extname(file)] ?? "text/plain" });
    response.end(readFileSync(file));
  });
  await once(server.listen(0, "127.0.0.1"), "listening");
  return server;
}

// Returns a function that sends one command of the DevTools protocol, and waits for its answer.
function connect(browser) {
  const waiting = [];
  let unread = "";
  browser.stdio[4].setEncoding("utf8").on("data", text => {
    const messages = (unread + text).split("\0");
    unread = messages.pop();
    for (const { id, result, error } of messages.map(message => JSON.parse(message))) {
      if (error) waiting[id]?.reject(new Error(error.message));
      else waiting[id]?.resolve(result);
    }
  });
  return (method, params, sessionId) => new Promise((resolve, reject) => {
    const id = waiting.push({ resolve, reject }) - 1;
    browser.stdio[3].write(JSON.stringify({ id, method, params, sessionId }) + "\0");
  });
}

function pageOf(send, address) {
  // Calls a function in the page.
  async function run(code, ...values) {
    const expression = `(${code})(...${JSON.stringify(values)})`;
    const answer = await send("Runtime.evaluate", { expression, returnByValue: true });
    if (answer.exceptionDetails) throw new Error(answer.exceptionDetails.exception.description);
    return answer.result.value;
  }

  async function until(condition, ...values) {
    for (let tries = 0; !(await run(condition, ...values)); tries++) {
      if (tries === 1200) throw new Error(`waited a minute for ${condition} ${values}`);
      await sleep(50);
    }
  }

  // Colors fade from one to the next, so they're only read once that's over.
  const settle = () => until(() => document.getAnimations().length === 0);

  return {
    run,
    async open(width, height, media) {
      const features = Object.entries(media).map(([name, value]) => ({ name, value }));
      const screen = { width, height, deviceScaleFactor: 1, mobile: false };
      await send("Emulation.setEmulatedMedia", { features });
      await send("Emulation.setDeviceMetricsOverride", screen);
      await run(() => document.body.replaceChildren());
      await send("Page.navigate", { url: address });
      await until(() => document.querySelector(".picture") && !document.querySelector(".loading"));
      await settle();
    },
    // `name` is a button's label or its id.
    async press(name) {
      await until(name => {
        const button = [...document.querySelectorAll("button:enabled")]
          .find(it => [it.ariaLabel, it.textContent.trim(), it.id].includes(name));
        button?.click();
        return button !== undefined;
      }, name);
      await settle();
    },
  };
}

export async function withPage(steps) {
  const program = [process.env.CHROME_PATH, "chromium", "chromium-browser", "google-chrome"]
    .find(name => name && spawnSync(name, ["--version"]).status === 0);
  if (!program) return writeFileSync(process.env.SKIP_FILE, "There's no Chromium on the PATH.");

  const server = await serve(process.env.SITE);
  const profile = mkdtempSync(join(tmpdir(), "chromium-"));
  const flags = ["--headless", "--remote-debugging-pipe", `--user-data-dir=${profile}`];

  // Root can't have Chromium's sandbox. Only this site is ever opened.
  if (process.getuid?.() === 0) flags.push("--no-sandbox");
  const browser = spawn(program, flags, { stdio: ["ignore", "ignore", "ignore", "pipe", "pipe"] });
  const send = connect(browser);
  try {
    const { targetId } = await send("Target.createTarget", { url: "about:blank" });
    const { sessionId } = await send("Target.attachToTarget", { targetId, flatten: true });
    const address = `http://127.0.0.1:${server.address().port}/`;
    await steps(pageOf((method, params) => send(method, params, sessionId), address));
  } finally {
    send("Browser.close");
    await once(browser, "exit");
    server.close();
    rmSync(profile, { recursive: true, force: true, maxRetries: 10 });
  }
}
