#!/usr/bin/env node
// Reads the colors that a real browser gives to the deck, which a page test can't.
import assert from "node:assert/strict";
import { runTests } from "./support/chromium.mjs";
import { cardLabels, chooseCard } from "./support/playing.mjs";

// This runs in the page. It lists the colors of each card's stars.
function starColors() {
  return [...document.querySelectorAll(".deck button")]
    .map(card => [...card.querySelectorAll(".stars span")].map(star => getComputedStyle(star).color));
}

await runTests({
  async "the stars that are still to be earned show on every card, whichever is chosen"(open) {
    const tab = await open(() => {});
    const [onPaper, onNight] = await tab.run(starColors);
    assert.notDeepEqual(onPaper, onNight);

    const labels = await cardLabels(tab);
    for (const chosen of labels.toReversed()) {
      await chooseCard(tab, chosen);
      assert.deepEqual(await tab.run(starColors), labels.map(label => label === chosen ? onPaper : onNight));
    }
  },
});
