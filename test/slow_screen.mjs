#!/usr/bin/env node
// Plays a take between the frames of a slow screen. A page test can't, since it draws a frame at
// the end of every wait.
import assert from "node:assert/strict";
import { runTests, until } from "./support/chromium.mjs";

// This runs in the page, and lets the test say when each frame and each key comes.
function holdTheClock() {
  const waiting = [];
  window.requestAnimationFrame = callback => waiting.push(callback);
  window.happen = ({ time, type, code }) => {
    if (type === "frame") return waiting.splice(0).forEach(callback => callback(time));
    const event = new KeyboardEvent(type, { code, key: code, bubbles: true });
    document.activeElement.dispatchEvent(Object.defineProperty(event, "timeStamp", { value: time }));
  };
}

// The sigh, in milliseconds after the count. Mouth comes in 140 late, and lets go 220 late.
const holds = [
  ["KeyF", 0, 720], ["KeyD", 720, 1440], ["KeyS", 1440, 2640],
  ["KeyK", 0, 720], ["KeyJ", 720, 1440], ["KeyH", 1440, 2160],
  ["ArrowDown", 140, 1440], ["ArrowLeft", 1440, 2860],
];

await runTests({
  async "at two frames a second, a key still counts from the moment that it moved"(open) {
    const tab = await open(holdTheClock);
    const happen = event => tab.run(it => window.happen(it), event);
    const clickedAt = 1000, countEndsAt = clickedAt + 1800;
    await happen({ type: "frame", time: clickedAt });
    await tab.click("Your turn");

    const frames = Array.from({ length: 16 }, (_, i) => ({ type: "frame", time: clickedAt + 500 * (i + 1) }));
    const keys = holds.flatMap(([code, from, to]) => [
      { type: "keydown", code, time: countEndsAt + from },
      { type: "keyup", code, time: countEndsAt + to },
    ]);
    for (const event of [...frames, ...keys].sort((a, b) => a.time - b.time)) await happen(event);

    const marks = await until("the marks", () => tab.texts(".mouth .mark"), found => found.length > 0);
    assert.deepEqual(marks, ["140 late", "", "220 late"]);
    assert.deepEqual(await tab.texts(".points"), ["100 of 100", "100 of 100", "91 of 100"]);
  },

  async "the count starts at three, after a frame whose time isn't a round number"(open) {
    const tab = await open(holdTheClock);
    await tab.run(it => window.happen(it), { type: "frame", time: 3000.1 });
    await tab.click("Your turn");
    assert.deepEqual(await until("the count", () => tab.texts(".count"), found => found.length > 0), ["3"]);
  },

  async "the count is three, two, one, on whichever frame it's started"(open) {
    const tab = await open(holdTheClock);
    for (let startedAt = 100.1; startedAt < 40_000; startedAt += 1316.7) {
      await tab.run(it => window.happen(it), { type: "frame", time: startedAt });
      await tab.click("Your turn");
      const counted = await until("the count", () => tab.texts(".count"), found => found.length > 0);
      for (const later of [610, 1210]) {
        await tab.run(it => window.happen(it), { type: "frame", time: startedAt + later });
        counted.push(...await until("the next beat", () => tab.texts(".count"), ([now]) => now !== counted.at(-1)));
      }

      assert.deepEqual(counted, ["3", "2", "1"]);
      await tab.click("Listen");
    }
  },
});
