// Just enough to serve a built site and drive it in Chromium, with nothing to install.
import { spawn } from "node:child_process";
import { once } from "node:events";
import fs from "node:fs";
import http from "node:http";
import os from "node:os";
import path from "node:path";
import * as inPageSteps from "./in_page.mjs";

const contentTypes = { ".html": "text/html", ".js": "text/javascript", ".svg": "image/svg+xml" };

// Returns a new folder, which is removed when the script ends.
export function scratchFolder() {
  const folder = fs.mkdtempSync(`${os.tmpdir()}/comics-test-`);
  process.on("exit", () => fs.rmSync(folder, { recursive: true, force: true, maxRetries: 10 }));
  return folder;
}

function findChromium() {
  const names = ["chromium", "chromium-browser", "google-chrome"];
  const folders = process.env.PATH.split(path.delimiter);
  const onPath = folders.flatMap((folder) => names.map((name) => path.join(folder, name)));
  const found = process.env.CHROME || process.env.CHROME_PATH || onPath.find(fs.existsSync);
  if (!found) throw new Error("This needs Chromium, on PATH or in CHROME_PATH.");
  return found;
}

// Answers any address that isn't a file with index.html, as a host has to. Returns the site's
// address, which lasts until the script ends.
export async function serve(site) {
  const server = http.createServer((request, response) => {
    const asked = path.join(site, new URL(request.url, "http://127.0.0.1").pathname);
    const file = path.extname(asked) && fs.existsSync(asked) ? asked : `${site}/index.html`;
    response.setHeader("content-type", contentTypes[path.extname(file)] ?? "text/plain");
    response.end(fs.readFileSync(file));
  });
  await once(server.listen(0, "127.0.0.1"), "listening");
  return `http://127.0.0.1:${server.unref().address().port}`;
}

// Returns a function that sends one command of the DevTools protocol, and waits for its answer.
function connect(chromium) {
  const waiting = [];
  let unread = "";
  chromium.stdio[4].setEncoding("utf8").on("data", (text) => {
    const messages = (unread + text).split("\0");
    unread = messages.pop();
    for (const { id, error, result } of messages.map((message) => JSON.parse(message))) {
      if (error) waiting[id].reject(new Error(error.message));
      else waiting[id]?.resolve(result);
    }
  });
  chromium.on("exit", () => waiting.forEach(({ reject }) => reject(new Error("Chromium ended."))));

  return (method, params, sessionId) =>
    new Promise((resolve, reject) => {
      const id = waiting.push({ resolve, reject }) - 1;
      chromium.stdio[3].write(JSON.stringify({ id, method, params, sessionId }) + "\0");
    });
}

// Calls `use` with a tab of a new browser.
export async function withTab(use) {
  const flags = [
    "--headless",
    "--disable-gpu",
    "--disable-background-networking",
    "--disable-back-forward-cache",
    "--remote-debugging-pipe",
    `--user-data-dir=${scratchFolder()}`,
    ...(process.env.STET_NO_BROWSER_SANDBOX === "1" ? ["--no-sandbox"] : []), // As `stet` does.
    "about:blank",
  ];
  const stdio = ["ignore", "ignore", "ignore", "pipe", "pipe"];
  const chromium = spawn(findChromium(), flags, { stdio, timeout: 600_000 });
  const ended = once(chromium, "exit");
  const send = connect(chromium);
  try {
    const { targetId } = await send("Target.createTarget", { url: "about:blank" });
    const { sessionId } = await send("Target.attachToTarget", { targetId, flatten: true });
    await use({
      visit: (url) => send("Page.navigate", { url }, sessionId),

      resize(width, height) {
        const size = { width, height, deviceScaleFactor: 1, mobile: false };
        return send("Emulation.setDeviceMetricsOverride", size, sessionId);
      },

      addTouchScreen: () => send("Emulation.setTouchEmulationEnabled", { enabled: true }, sessionId),

      // The browser's own setting, which a media query's rem follows too.
      setFontSize: (standard) => send("Page.setFontSizes", { fontSizes: { standard } }, sessionId),

      // The function runs in the page, so it can use only its arguments and in_page.mjs.
      async run(inPage, ...args) {
        const steps = Object.values(inPageSteps).join("\n");
        const expression = `(() => { ${steps}; return (${inPage})(...${JSON.stringify(args)}) })()`;
        const options = { expression, awaitPromise: true, returnByValue: true };
        const { result, exceptionDetails } = await send("Runtime.evaluate", options, sessionId);
        if (exceptionDetails) throw new Error(result.description);
        return result.value;
      },
    });
  } finally {
    chromium.stdio[3].end(); // It quits when its pipe is closed.
    await ended;
  }
}

// Loads an address afresh as this reader, who is written just as the page saves one.
export async function openAs(tab, reader, site, address) {
  // Storage can only be set from the site itself.
  if ((await tab.run(() => location.origin)) !== site) await tab.visit(`${site}/icon.svg`);
  await tab.run((text) => localStorage.setItem("reader", text), JSON.stringify(reader));
  await tab.visit(site + address);
}
