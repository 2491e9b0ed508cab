#!/usr/bin/env node
// Takes sound away from a real browser in several ways, and sees that the built page says so.
import assert from "node:assert/strict";
import { runTests, until } from "./support/chromium.mjs";

const notice = "This browser won't play the singer's voice here. You can still play by the ribbons.";

// Each of these runs in the page, before its own code.
const faults = {
  "has no Web Audio": () => { delete window.AudioContext; },
  "refuses to make an audio context": () => {
    window.AudioContext = class { constructor() { throw new DOMException("no device", "NotSupportedError"); } };
  },
  "has no audio thread, as on a page without https": () => {
    delete BaseAudioContext.prototype.audioWorklet;
    delete window.AudioWorkletNode;
  },
  "can't load the audio thread's script": () => {
    Worklet.prototype.addModule = () => Promise.reject(new DOMException("not loaded", "AbortError"));
  },
  "won't start its audio": () => {
    AudioContext.prototype.resume = () => Promise.reject(new DOMException("no device", "InvalidStateError"));
  },
};

function isAlertInView() {
  const alert = document.querySelector(".alert"), box = alert.getBoundingClientRect();
  return document.elementFromPoint(box.x + box.width / 2, box.y + box.height / 2) === alert;
}

const lasting = Object.entries(faults).map(([fault, setUp]) => [
  `a browser that ${fault} gets the notice, and can still play`,
  async open => {
    const tab = await open(setUp);

    // The notice comes while this button is down, and mustn't move it out from under the click.
    await tab.click("Your turn");
    await until("the notice", () => tab.texts("[role=alert]"), alerts => alerts.includes(notice));
    assert(await tab.run(isAlertInView), "the notice is covered, or off the screen");

    await tab.keyDown("f");
    await until("the key to be played", () => tab.texts("figcaption"), ([caption]) => caption === "Just air");
    await tab.keyUp("f");
    await until("a verdict", () => tab.texts(".cue-card [role=status]"), ([status]) => status.includes("of 300 points"));

    // There's no other complaint, such as the one for a panic.
    assert.deepEqual((await tab.texts("[role=alert]")).filter(Boolean), [notice]);
  },
]);

// This runs in the page before a fault, and gives it a way to be undone.
function remember() {
  const { AudioContext } = window, { resume } = AudioContext.prototype;
  window.mend = () => {
    window.AudioContext = AudioContext;
    AudioContext.prototype.resume = resume;
  };
}

// The page tries these again at each key. The other faults stop the audio thread, which it doesn't.
const passing = ["has no Web Audio", "refuses to make an audio context", "won't start its audio"].map(fault => [
  `a browser that ${fault} at first loses the notice once it has sound`,
  async open => {
    const tab = await open(`() => { (${remember})(); (${faults[fault]})(); }`);
    await tab.keyDown("f");
    await until("the notice", () => tab.texts("[role=alert]"), alerts => alerts.includes(notice));
    await tab.run(() => window.mend());
    await tab.keyDown("h");
    await until("the notice to go", () => tab.texts("[role=alert]"), alerts => !alerts.includes(notice));
  },
]);

await runTests({
  ...Object.fromEntries([...lasting, ...passing]),

  async "on a phone that's on its side, the notice leaves the puppet's face in view"(open) {
    const tab = await open(faults["has no Web Audio"]);
    await tab.keyDown("f");
    await until("the notice", () => tab.texts("[role=alert]"), alerts => alerts.includes(notice));
    for (const [width, height] of [[800, 390], [667, 375]]) {
      await tab.resize(width, height);
      const [face, alert] = await tab.run(() => ["ellipse.felt", ".alert"]
        .map(css => document.querySelector(css).getBoundingClientRect().toJSON()));
      assert(face.bottom <= alert.top, "the notice covers the face");
      assert(await tab.run(isAlertInView), "the notice is covered, or off the screen");
    }
  },
});
