// Serves the built site, and opens it in a Chromium that a script can play and listen to.
import { spawn } from "node:child_process";
import { once } from "node:events";
import fs from "node:fs";
import http from "node:http";
import os from "node:os";
import path from "node:path";
import { setTimeout as sleep } from "node:timers/promises";

// Sound runs on the real clock, so every wait is for a condition, with room for a busy machine.
const patienceMs = 20_000;

export async function until(what, read, isRight = Boolean) {
  const deadline = Date.now() + patienceMs;
  for (;;) {
    const value = await read();
    if (isRight(value)) return value;
    if (Date.now() > deadline) throw new Error(`waited for ${what}, but got ${JSON.stringify(value)}`);
    await sleep(20);
  }
}

function serve(folder) {
  const types = { ".html": "text/html", ".js": "text/javascript", ".svg": "image/svg+xml" };
  return http.createServer((request, response) => {
    const name = new URL(request.url, "http://127.0.0.1").pathname;
    const file = path.join(folder, name === "/" ? "index.html" : name);
    if (!fs.existsSync(file)) return response.writeHead(404).end();
    response.writeHead(200, { "content-type": types[path.extname(file)] ?? "text/plain" });
    response.end(fs.readFileSync(file));
  }).listen(0, "127.0.0.1");
}

function findChromium() {
  const onPath = ["chromium", "chromium-browser", "google-chrome"]
    .flatMap(name => process.env.PATH.split(path.delimiter).map(folder => path.join(folder, name)));
  const found = process.env.CHROME_PATH ?? onPath.find(file => fs.existsSync(file));
  if (!found) throw new Error("Chromium isn't on PATH. Set CHROME_PATH, and name it in --script-env.");
  return found;
}

// Returns a function that sends one DevTools command, and gives its result.
function connect(chromium) {
  const waiting = new Map();
  let lastId = 0, unread = "";
  chromium.stdio[4].setEncoding("utf8").on("data", chunk => {
    const messages = (unread + chunk).split("\0");
    unread = messages.pop();
    for (const reply of messages.map(text => JSON.parse(text))) waiting.get(reply.id)?.(reply);
  });

  return (method, params = {}, sessionId) => new Promise((resolve, reject) => {
    const id = ++lastId;
    const timer = setTimeout(() => reject(new Error(`Chromium didn't answer ${method}`)), 3 * patienceMs);
    waiting.set(id, reply => {
      clearTimeout(timer);
      waiting.delete(id);
      if (reply.error) reject(new Error(`${method}: ${reply.error.message}`));
      else resolve(reply.result);
    });
    chromium.stdio[3].write(JSON.stringify({ id, method, params, sessionId }) + "\0");
  });
}

const namedKeys = { left: "ArrowLeft", down: "ArrowDown", right: "ArrowRight" };

class Tab {
  constructor(send) { this.send = send; }

  // Runs a function in the page. Unlike a key or a click, this doesn't allow it to make sound.
  async run(code, ...args) {
    const expression = `(${code})(...${JSON.stringify(args)})`;
    const { result, exceptionDetails } = await this.send("Runtime.evaluate", { expression, returnByValue: true, awaitPromise: true });
    if (exceptionDetails) throw new Error(result.description);
    return result.value;
  }

  texts(selector) {
    return this.run(css => [...document.querySelectorAll(css)].map(element => element.textContent), selector);
  }

  resize(width, height) {
    return this.send("Emulation.setDeviceMetricsOverride", { width, height, deviceScaleFactor: 1, mobile: true });
  }

  // How light each pixel in a box is, from 0 to 255, as a list of rows.
  async lightness({ x, y, width, height }) {
    const { data } = await this.send("Page.captureScreenshot", { clip: { x, y, width, height, scale: 1 } });
    return this.run(async png => {
      const picture = await createImageBitmap(new Blob([Uint8Array.from(atob(png), char => char.charCodeAt(0))]));
      const canvas = new OffscreenCanvas(picture.width, picture.height).getContext("2d");
      canvas.drawImage(picture, 0, 0);
      const rgba = canvas.getImageData(0, 0, picture.width, picture.height).data;
      const at = i => 0.3 * rgba[i] + 0.6 * rgba[i + 1] + 0.1 * rgba[i + 2];
      return Array.from({ length: picture.height }, (_, row) =>
        Array.from({ length: picture.width }, (_, column) => at(4 * (row * picture.width + column))));
    }, data);
  }

  async #keys(type, names) {
    for (const name of names) {
      const [key, code] = [namedKeys[name] ?? name, namedKeys[name] ?? `Key${name.toUpperCase()}`];
      await this.send("Input.dispatchKeyEvent", { type, key, code, text: type === "keyDown" && name === key ? key : "" });
    }
  }

  keyDown(...names) { return this.#keys("keyDown", names); }

  keyUp(...names) { return this.#keys("keyUp", names); }

  #middleOf(label) {
    return until(`a button called ${label}`, () => this.run(name => {
      const box = [...document.querySelectorAll("button")]
        .find(button => (button.ariaLabel ?? button.textContent).startsWith(name))
        ?.getBoundingClientRect();
      return box && { x: box.x + box.width / 2, y: box.y + box.height / 2 };
    }, label));
  }

  async click(label) {
    const point = await this.#middleOf(label);
    for (const type of ["mousePressed", "mouseReleased"]) {
      await this.send("Input.dispatchMouseEvent", { type, ...point, button: "left", clickCount: 1 });
    }
  }

  async fingerDown(label) {
    await this.send("Input.dispatchTouchEvent", { type: "touchStart", touchPoints: [await this.#middleOf(label)] });
  }

  fingerUp() { return this.send("Input.dispatchTouchEvent", { type: "touchEnd", touchPoints: [] }); }
}

// Runs each test in turn, and sets the exit code. A test is given `open(setUp)`, which opens the
// page in a new tab, and runs `setUp` there before any of the page's own code.
export async function runTests(tests) {
  const server = serve(process.env.SITE);
  await once(server, "listening");
  const profile = fs.mkdtempSync(path.join(os.tmpdir(), "one-sigh-"));

  // Chromium's own sandbox can't run as root. It's shown nothing but this site.
  const lacksSandbox = process.getuid?.() === 0 || process.env.STET_NO_BROWSER_SANDBOX === "1";
  const chromium = spawn(findChromium(), [
    "--headless", "--remote-debugging-pipe", `--user-data-dir=${profile}`, "--window-size=1280,1000",
    "--disable-background-networking", "--disable-dev-shm-usage", "--disable-gpu", "--mute-audio",
    "--autoplay-policy=document-user-activation-required",
    ...(lacksSandbox ? ["--no-sandbox"] : []),
  ], { stdio: ["ignore", "ignore", "ignore", "pipe", "pipe"] });
  const exited = once(chromium, "exit");
  const send = connect(chromium);

  async function open(browserContextId, setUp) {
    const { targetId } = await send("Target.createTarget", { url: "about:blank", browserContextId });
    const { sessionId } = await send("Target.attachToTarget", { targetId, flatten: true });
    const tab = new Tab((method, params) => send(method, params, sessionId));
    await tab.send("Page.enable");
    await tab.send("Emulation.setFocusEmulationEnabled", { enabled: true });
    await tab.send("Page.addScriptToEvaluateOnNewDocument", { source: `(${setUp})()` });
    await tab.send("Page.navigate", { url: `http://127.0.0.1:${server.address().port}/` });
    await until("the page to load", () => tab.run(() => document.activeElement?.id === "sing"));
    return tab;
  }

  try {
    for (const [title, test] of Object.entries(tests)) {
      const { browserContextId } = await send("Target.createBrowserContext");
      try {
        await test(setUp => open(browserContextId, setUp));
        console.log(`ok: ${title}`);
      } catch (error) {
        console.log(`FAILED: ${title}\n  ${error.message}`);
        process.exitCode = 1;
      }

      await send("Target.disposeBrowserContext", { browserContextId });
    }
  } finally {
    await send("Browser.close").catch(() => chromium.kill());
    await exited;
    server.close();
    fs.rmSync(profile, { recursive: true, force: true, maxRetries: 10 });
  }
}
