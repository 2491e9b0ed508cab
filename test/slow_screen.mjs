#!/usr/bin/env node
// Plays a take between the frames of a slow screen. A page test can't, since it draws a frame at
// the end of every wait.
import assert from "node:assert/strict";
import { runTests, until } from "./support/chromium.mjs";
import { drawFrame, holdTheClock, play, sighBreathAndPitch } from "./support/playing.mjs";

await runTests({
  async "at two frames a second, a key still counts from the moment that it moved"(open) {
    const tab = await open(holdTheClock);

    // Mouth comes in 140 late, and lets go 220 late.
    const holds = [...sighBreathAndPitch, ["ArrowDown", 140, 1440], ["ArrowLeft", 1440, 2860]];
    const frames = Array.from({ length: 16 }, (_, i) => 1500 + 500 * i);
    await play(tab, "Your turn", 1000, holds, frames);

    const marks = await until("the marks", () => tab.texts(".mouth .mark"), found => found.length > 0);
    assert.deepEqual(marks, ["140 late", "", "220 late"]);
    assert.deepEqual(await tab.texts(".points"), ["100 of 100", "100 of 100", "91 of 100"]);
  },

  async "the longest card, sung Slowly at half speed, ends on the frame after its 0.8 seconds"(open) {
    const tab = await open(holdTheClock);
    const shows = (css, text) => until(text, () => tab.texts(css), found => found.join().includes(text));

    // Long notes and a long rest leave the most starts and paces to rule out.
    const card = [
      ["KeyS", 0, 3000], ["KeyH", 0, 3000], ["ArrowLeft", 0, 5000],
      ["KeyF", 5000, 6000], ["KeyK", 5000, 6000], ["ArrowRight", 5000, 6000],
    ];
    await drawFrame(tab, await play(tab, "Make a card", 1000, card));
    await tab.click("Keep");
    await shows("dialog", "Name your card");
    await tab.send("Input.insertText", { text: "Long" });
    await tab.click("Keep it");
    await shows("h2.name", "Long");
    await tab.run(() => document.querySelector(".cue-card [role=switch]").click());

    const threeTimesAsLong = card.map(([code, from, to]) => [code, from * 3, to * 3]);
    const lastKeyUp = await play(tab, "Your turn", 20_000, threeTimesAsLong);
    await drawFrame(tab, lastKeyUp + 799);
    await shows(".cue-card [role=status]", "Sing!");
    await drawFrame(tab, lastKeyUp + 800);
    await shows(".cue-card [role=status]", "300 of 300 points.");
  },

  async "the count starts at three, after a frame whose time isn't a round number"(open) {
    const tab = await open(holdTheClock);
    await drawFrame(tab, 3000.1);
    await tab.click("Your turn");
    assert.deepEqual(await until("the count", () => tab.texts(".count"), found => found.length > 0), ["3"]);
  },

  async "the count is three, two, one, on whichever frame it's started"(open) {
    const tab = await open(holdTheClock);
    for (let startedAt = 100.1; startedAt < 40_000; startedAt += 1316.7) {
      await drawFrame(tab, startedAt);
      await tab.click("Your turn");
      const counted = await until("the count", () => tab.texts(".count"), found => found.length > 0);
      for (const later of [610, 1210]) {
        await drawFrame(tab, startedAt + later);
        counted.push(...await until("the next beat", () => tab.texts(".count"), ([now]) => now !== counted.at(-1)));
      }

      assert.deepEqual(counted, ["3", "2", "1"]);
      await tab.click("Listen");
    }
  },
});
