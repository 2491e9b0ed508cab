#!/usr/bin/env node
// Measures how much of each bar's text a real browser shows, which a page test can't.
import assert from "node:assert/strict";
import { setTimeout as sleep } from "node:timers/promises";
import { runTests, until } from "./support/chromium.mjs";
import { cardLabels, chooseCard } from "./support/playing.mjs";

const screens = [[320, 640], [390, 800], [600, 900], [667, 375], [800, 390], [800, 900], [1024, 768], [1440, 900]];

// This runs in the page. It lists what's wrong with the bars' labels.
function faultyLabels() {
  function measure(node) {
    const range = new Range();
    range.selectNode(node);
    const box = range.getBoundingClientRect();
    let { left, right, top, bottom } = box;
    for (let outer = node.parentElement; !outer.matches(".house"); outer = outer.parentElement) {
      const { overflowX, overflowY } = getComputedStyle(outer), edge = outer.getBoundingClientRect();
      if (overflowX !== "visible") [left, right] = [Math.max(left, edge.left), Math.min(right, edge.right)];
      if (overflowY !== "visible") [top, bottom] = [Math.max(top, edge.top), Math.min(bottom, edge.bottom)];
    }

    const isWhole = left === box.left && right === box.right && top === box.top && bottom === box.bottom;
    return { box, isWhole, isHidden: right <= left || bottom <= top };
  }

  return [...document.querySelectorAll(".bar")].flatMap(bar => {
    const texts = document.createTreeWalker(bar, NodeFilter.SHOW_TEXT);
    const [key, word] = [measure(texts.nextNode()), measure(texts.nextNode())];
    const spare = bar.getBoundingClientRect().right - key.box.right - word.box.width;
    if (key.isHidden) {
      if (!word.isHidden) return `${bar.textContent}: the word is shown without its key`;
      return bar.clientWidth - key.box.width > 2 ? `${bar.textContent}: the key is left out, though it fits` : [];
    }

    if (!key.isWhole || key.box.right > bar.getBoundingClientRect().right) return `${bar.textContent}: the key is cut off`;
    if (word.isHidden) return spare > 4 ? `${bar.textContent}: the word is left out, though it fits` : [];
    return word.isWhole && spare >= 0 ? [] : `${bar.textContent}: the word is cut off`;
  });
}

async function checkOnEveryScreen(tab, card) {
  for (const [width, height] of screens) {
    await tab.resize(width, height);
    const faults = await tab.run(faultyLabels);
    assert(faults.length === 0, `${card} at ${width} by ${height}: ${faults.join(", ")}`);
  }
}

await runTests({
  async "every bar shows its key, and then its word, just if all of that fits"(open) {
    const tab = await open(() => {});
    for (const card of await cardLabels(tab)) {
      await chooseCard(tab, card);
      await checkOnEveryScreen(tab, card);
    }
  },

  async "so does every bar that the longest take has squeezed"(open) {
    const tab = await open(() => {});
    await chooseCard(tab, "Sneeze");
    await tab.click("Your turn");
    await tab.keyDown("s");
    await until("the marks", () => tab.texts(".missed"), marks => marks.length > 0);
    await checkOnEveryScreen(tab, "Sneeze");
  },

  async "so does every bar of a long draft that's full of short notes"(open) {
    const tab = await open(() => {});
    await tab.click("Make a card");
    await until("the count of 1", () => tab.texts(".count"), ([count]) => count !== "3" && count !== "2");
    const chords = [["s", "h", "left"], ["d", "j", "down"], ["f", "k", "right"]];
    for (let i = 0; i < 24; i++) {
      await tab.keyDown(...chords[i % 3]);
      await tab.keyUp(...chords[(i + 2) % 3]);
      await sleep(250);
    }

    await tab.keyUp(...chords[2]);
    await until("the draft", () => tab.texts(".bar"), bars => bars.length > 0);
    await checkOnEveryScreen(tab, "The draft");
  },
});
