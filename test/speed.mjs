#!/usr/bin/env node
// Times Plans and Fixes in Chromium, on the built site, with games of 150 sections, about 300
// barriers and 10 setups. A page test can't, since its clock is simulated.
import { spawn } from "node:child_process";
import { mkdtempSync, readFileSync, rmSync } from "node:fs";
import { createServer } from "node:http";
import { tmpdir } from "node:os";
import { extname, join } from "node:path";

// A busy machine can only make a try slower, so one that's within the limit is enough.
const tries = 4;

const demands = ["hearing", "sight", "color", "two_hands", "mashing", "holding"];
const range = (count) => [...Array(count).keys()];

// Ids are as large as those that the page hands out.
const id = (number) => 2 ** 49 + number;

// Section 0 is the start, and 149 is the ending. A barrier is [section, demand, setting], and a
// setting is the section that it's in.
function register({ links, barriers, settings, limits }) {
  return {
    game: "Timed",
    start: id(0),
    sections: range(150).map((at) => ({ id: id(at), name: `Section ${at}`, kind: at == 149 ? "ending" : "play" })),
    links: [...new Set(links.map(String))].map((link) => link.split(",").map(Number))
      .map(([from, to]) => ({ from: id(from), to: id(to) })),
    barriers: barriers.map(([section, demand], at) => ({ id: id(at), name: `Barrier ${at}`, spot: { inside: id(section) }, demand })),
    settings: settings.map((place, at) => ({ id: id(at), name: `Setting ${at}`, places: [id(place)] })),
    workarounds: barriers.flatMap(([, , ...settings], at) => [...new Set(settings)].map((it) => ({ setting: id(it), barrier: id(at) }))),
    setups: range(10).map((at) => ({ id: id(at), name: `Setup ${at}`, limits: limits(at), tested: range(150).map(id) })),
  };
}

// 49 choices of a high road or a low one, where a setting gets around most of the low ones' barriers.
function roads() {
  const links = [[0, 1]], barriers = range(3).map(() => [1, "hearing"]);
  for (const stage of range(49)) {
    const high = 3 + 3 * stage, from = stage == 0 ? 0 : high - 1;
    links.push([from, high], [from, high + 1], [high, high + 2], [high + 1, high + 2]);
    barriers.push([high, "hearing"], [high, "hearing"], [high + 1, "hearing"], ...range(3).map(() => [high + 1, "hearing", 0]));
  }
  return register({ links, barriers, settings: [1], limits: () => ["hearing"] });
}

// Every barrier is essential for every setup, which gives the longest plans. The connections are
// listed last first, which makes the most work for a trace.
function chain() {
  const links = range(149).map((at) => [at, at + 1]).reverse();
  return register({ links, barriers: range(300).map((at) => [at >> 1, "hearing"]), settings: [], limits: () => ["hearing"] });
}

function random() {
  let state = 1;
  return (count) => (state = (state * 48271) % 2147483647) % count;
}

// Rows of four sections, with many routes and settings, and setups whose limits overlap.
function maze() {
  const below = random();
  const links = range(4).flatMap((at) => [[0, 1 + at], [145 + at, 149]]);
  for (const at of range(144)) links.push([1 + at, 5 + at], [1 + at, 5 + at - (at % 4) + below(4)]);
  const barriers = range(300).map(() => [1 + below(149), demands[below(6)], ...(below(3) == 0 ? [below(10)] : [])]);
  const limits = () => demands.filter(() => below(3) > 0);
  return register({ links, barriers, settings: range(10).map(() => 1 + below(148)), limits });
}

// Each barrier on the route has settings in three of 60 blocked menus. Choosing among those is as
// hard as set cover, so every search uses all the work that it's allowed.
function menus() {
  const below = random();
  const links = [...range(60).map((at) => [0, 1 + at]), [0, 61], ...range(88).map((at) => [61 + at, 62 + at])];
  const barriers = [
    ...range(60).map((at) => [1 + at, "hearing"]),
    ...range(240).map(() => [61 + below(89), demands[below(6)], below(60), below(60), below(60)]),
  ];
  const limits = (at) => demands.filter((_, demand) => demand != 1 + (at % 5) && (at < 5 || demand != 1 + ((at + 1) % 5)));
  return register({ links, barriers, settings: range(60).map((at) => 1 + at), limits });
}

// `size` is what each of the eleven plans has to say. The limits are in milliseconds, from the press
// on a screen's link until it has been painted. Those for Fixes are about three times what it takes,
// which in the last game nearly all goes on the ranking.
const games = {
  roads: { game: roads(), size: /^52 fixes$/, limits: { Plans: 2000, Fixes: 1200 } },
  chain: { game: chain(), size: /^300 fixes$/, limits: { Plans: 2000, Fixes: 1200 } },
  maze: { game: maze(), size: /^\d+ fix(es)?$/, limits: { Plans: 2000, Fixes: 1200 } },
  menus: { game: menus(), size: /^\d+ fix(es)?$/, limits: { Plans: 2000, Fixes: 5500 } },
};

// This runs in the page. It opens the register as a file, and times the way from Register to a screen.
async function timeScreen(text, screen) {
  const painted = () => new Promise((done) => requestAnimationFrame(() => setTimeout(done)));
  const find = async (selector, words = "") => {
    for (;;) {
      const found = [...document.querySelectorAll(selector)].find((it) => it.textContent.includes(words));
      if (found) return found;
      await painted();
    }
  };

  (await find("button", "File")).click();
  (await find("[role=menuitem]", "Open a register")).click();
  const input = await find("input[type=file]"), files = new DataTransfer();
  files.items.add(new File([text], "timed.json"));
  input.files = files.files;
  input.dispatchEvent(new Event("change", { bubbles: true }));
  await find("h1", "Timed");
  await painted();

  const link = await find("nav a", screen), start = performance.now();
  link.click();
  await find("h1", { Plans: "What to fix", Fixes: "Which fix" }[screen]);
  await painted();
  const texts = (selector) => [...document.querySelectorAll(selector)].map((it) => it.textContent);
  return { time: Math.round(performance.now() - start), sizes: texts(".size"), listed: texts("h3").length };
}

const types = { ".html": "text/html", ".js": "text/javascript", ".css": "text/css", ".svg": "image/svg+xml" };
const server = createServer((request, response) => {
  const path = new URL(request.url, "http://localhost").pathname.replace(/\/$/, "/index.html");
  try {
    const body = readFileSync(join(process.env.SITE, path));
    response.writeHead(200, { "content-type": types[extname(path)] ?? "application/octet-stream" }).end(body);
  } catch {
    response.writeHead(404).end();
  }
});
await new Promise((done) => server.listen(0, "127.0.0.1", done));

const profile = mkdtempSync(join(tmpdir(), "speed-"));
const browser = spawn(
  process.env.CHROME_PATH ?? "chromium",
  ["--headless", "--no-sandbox", "--disable-background-networking", "--remote-debugging-pipe", "--window-size=1280,900", `--user-data-dir=${profile}`],
  { stdio: ["ignore", "ignore", "ignore", "pipe", "pipe"] },
);
browser.on("exit", () => {
  rmSync(profile, { recursive: true, force: true, maxRetries: 10 });
  process.exit(process.exitCode ?? 1);
});
setTimeout(() => {
  console.error("This took over four minutes.");
  browser.kill("SIGKILL");
}, 240_000);

// Chromium's DevTools protocol, whose messages each end in a zero byte.
const listeners = new Map();
let unread = "", calls = 0;
browser.stdio[4].setEncoding("utf8").on("data", (chunk) => {
  const messages = (unread + chunk).split("\0");
  unread = messages.pop();
  for (const message of messages.map((it) => JSON.parse(it))) listeners.get(message.id ?? message.method)?.(message);
});
const heard = (key) => new Promise((done) => listeners.set(key, done));

async function call(method, params = {}, sessionId) {
  browser.stdio[3].write(JSON.stringify({ id: ++calls, method, params, sessionId }) + "\0");
  const { result, error } = await heard(calls);
  if (error || result.exceptionDetails) throw new Error(JSON.stringify(error ?? result.exceptionDetails));
  return result;
}

// Each try has a new tab and empty storage, so nothing has been worked out or compiled before.
async function tryOnce(game, screen) {
  const { browserContextId } = await call("Target.createBrowserContext");
  const { targetId } = await call("Target.createTarget", { url: "about:blank", browserContextId });
  const { sessionId } = await call("Target.attachToTarget", { targetId, flatten: true });
  await call("Page.enable", {}, sessionId);
  const loaded = heard("Page.loadEventFired");
  await call("Page.navigate", { url: `http://127.0.0.1:${server.address().port}/?screen=register` }, sessionId);
  await loaded;
  const expression = `(${timeScreen})(${JSON.stringify(JSON.stringify(game))}, "${screen}")`;
  const { result } = await call("Runtime.evaluate", { expression, awaitPromise: true, returnByValue: true }, sessionId);
  await call("Target.disposeBrowserContext", { browserContextId });
  return result.value;
}

let hasFailed = false;
for (const [name, { game, size, limits }] of Object.entries(games)) {
  for (const [screen, limit] of Object.entries(limits)) {
    let seen = await tryOnce(game, screen);
    for (let made = 1; made < tries && seen.time > limit; made++) seen = await tryOnce(game, screen);
    const isComplete = screen == "Plans"
      ? seen.sizes.length == 11 && seen.sizes.every((it) => size.test(it))
      : seen.listed == game.barriers.length;
    console.log(`${screen} of ${name}: ${seen.time} ms of ${limit}${isComplete ? "" : `, but it shows ${JSON.stringify(seen)}`}`);
    hasFailed ||= seen.time > limit || !isComplete;
  }
}

process.exitCode = hasFailed ? 1 : 0;
call("Browser.close");
