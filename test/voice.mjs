#!/usr/bin/env node
// Listens to what the built page sends to the loudspeaker, in a real browser.
import assert from "node:assert/strict";
import { runTests, until } from "./support/chromium.mjs";

// This runs in the page. It puts an analyser in front of the real output, so only what the page
// connects to the loudspeaker can be heard. `listen()` describes the last 4,096 samples.
// A knock is short enough to fall between two calls, so `latelyHertz` has a longer memory.
function eavesdrop() {
  const realOutput = Object.getOwnPropertyDescriptor(BaseAudioContext.prototype, "destination").get;
  let analyser, memory;
  Object.defineProperty(BaseAudioContext.prototype, "destination", {
    get() {
      if (analyser?.context !== this) {
        if (analyser) throw new Error("the page has made a second audio context");
        analyser = new AnalyserNode(this, { fftSize: 4096, smoothingTimeConstant: 0 });
        memory = new AnalyserNode(this, { fftSize: 32768, smoothingTimeConstant: 0 });
        analyser.connect(memory).connect(realOutput.call(this));
      }

      return analyser;
    },
  });

  window.listen = () => {
    if (analyser?.context.state !== "running") return { isOn: false };
    const { sampleRate: rate, currentTime: time } = analyser.context;
    const samples = new Float32Array(4096), decibels = new Float32Array(2048);
    analyser.getFloatTimeDomainData(samples);
    analyser.getFloatFrequencyData(decibels);

    // How like itself the sound is after `lag` samples. A note is the shortest lag that repeats it.
    const overlap = lag => samples.subarray(lag).reduce((sum, sample, i) => sum + sample * samples[i], 0);
    const energy = overlap(0), likeness = Array.from({ length: Math.floor(rate / 150) }, (_, lag) => overlap(lag) / energy);
    const best = Math.max(0.8, ...likeness.slice(rate / 1000));
    const period = likeness.findIndex((it, lag) => it > 0.97 * best && it > likeness[lag - 1] && it >= likeness[lag + 1]);

    const share = (from, to) => decibels.subarray(from * 4096 / rate, to * 4096 / rate).reduce((sum, db) => sum + 10 ** (db / 10), 0);
    const lately = new Float32Array(16384);
    memory.getFloatFrequencyData(lately);
    const peak = Math.max(...lately);
    return {
      isOn: true,
      time,
      loudness: Math.sqrt(energy / 4096),
      hertz: period < 0 ? 0 : rate / period,
      latelyHertz: peak > -90 ? lately.indexOf(peak) * rate / 32768 : 0,
      near1000: share(1000, 1500) / share(0, 6000),
      near2500: share(2300, 2800) / share(0, 6000),
    };
  };
}

// This runs in the page too. An audio context takes its device's rate unless it asks for another.
function plugIn(deviceRate) {
  window.AudioContext = class extends AudioContext {
    constructor(options) { super({ ...options, sampleRate: options?.sampleRate ?? deviceRate }); }
  };
}

const listen = tab => tab.run(() => window.listen());
const silence = sound => sound.isOn && sound.loudness < 0.0001;
const air = sound => sound.loudness > 0.01 && sound.hertz === 0;
const note = hertz => sound => sound.loudness > 0.005 && Math.abs(sound.hertz / hertz - 1) < 0.03;
const [low, mid, high] = [180, 255, 360].map(note);
const knock = sound => Math.abs(sound.latelyHertz - 880) < 10;

// Waits for a sound that lasts, since a glide passes through others on its way.
async function hear(tab, what, fits, seconds = 0.3) {
  let since;
  return until(what, () => listen(tab), sound => {
    since = fits(sound) ? since ?? sound.time : undefined;
    return sound.time - since >= seconds;
  });
}

// Everything that's heard from now until the line under the ribbons says `words`.
async function soundsUntil(tab, words) {
  const sounds = [];
  await until(`“${words}”`, async () => {
    sounds.push(await listen(tab));
    return (await tab.texts(".cue-card [role=status]")).join("");
  }, status => status.includes(words));
  return sounds;
}

await runTests({
  async "the first key switches the voice on, and the voice follows each player"(open) {
    const tab = await open(eavesdrop);
    await tab.keyDown("f");
    await hear(tab, "air", air);
    for (const [key, pitch] of [["h", low], ["j", mid], ["k", high]]) {
      await tab.keyDown(key);
      await hear(tab, `the pitch of ${key}`, pitch);
    }

    await tab.keyUp("k", "j");
    const big = await hear(tab, "the low pitch again", low);
    await tab.keyDown("s");
    await hear(tab, "a softer breath", sound => low(sound) && sound.loudness < 0.7 * big.loudness);
    await tab.keyUp("s");

    await tab.keyDown("down");
    await hear(tab, "ah", sound => sound.near1000 > 0.1);
    await tab.keyDown("right");
    await hear(tab, "ee", sound => sound.near1000 < 0.01 && sound.near2500 > 0.003);
    await tab.keyDown("left");
    await hear(tab, "oo", sound => low(sound) && sound.near1000 < 0.01 && sound.near2500 < 0.0003);

    await tab.keyUp("f");
    await hear(tab, "silence without Breath", silence);
    assert.deepEqual(await tab.texts("[role=alert]"), []);
  },

  async "Mute stops the voice, and Unmute brings back whatever is held by then"(open) {
    const tab = await open(eavesdrop);
    await tab.keyDown("f", "h");
    await hear(tab, "a low hum", low);
    await tab.click("Mute");
    await hear(tab, "silence", silence);
    await tab.keyDown("k");
    await hear(tab, "more silence", silence);
    await tab.click("Unmute");
    await hear(tab, "a high hum", high);
  },

  async "a click switches the voice on, and the demonstration is heard"(open) {
    const tab = await open(eavesdrop);
    await tab.click("Listen");
    await hear(tab, "the audio to start", sound => sound.isOn, 0);
    await tab.click("Listen");
    for (const pitch of [high, mid, low]) await hear(tab, "the sigh to fall", pitch, 0);
    await hear(tab, "silence", silence);
  },

  async "a finger switches the voice on"(open) {
    const tab = await open(eavesdrop);
    await tab.fingerDown("Breath: big");
    await tab.fingerUp();
    await tab.fingerDown("Breath: big");
    await hear(tab, "air", air);
    await tab.fingerUp();
    await hear(tab, "silence", silence);
  },

  async "the count-in and the page's seats are heard in a take, unless they're muted"(open) {
    const tab = await open(eavesdrop);
    await tab.click("Page plays Breath");
    await tab.click("Page plays Pitch");
    await tab.click("Your turn");
    const sounds = await soundsUntil(tab, "0 of 100 points");
    for (const [what, fits] of Object.entries({ knock, high, mid, low })) assert(sounds.some(fits), `no ${what}`);

    await tab.click("Mute");
    await hear(tab, "silence", sound => silence(sound) && sound.latelyHertz === 0);
    await tab.click("Try again");
    const muted = [...await soundsUntil(tab, "Sing!"), ...await soundsUntil(tab, "0 of 100 points")];
    assert.deepEqual(muted.filter(sound => !silence(sound) || sound.latelyHertz !== 0), []);
  },

  async "leaving the window stops the voice, and so does hiding it"(open) {
    const tab = await open(eavesdrop);
    const blur = () => window.dispatchEvent(new Event("blur"));
    const hide = () => document.dispatchEvent(new Event("visibilitychange", { bubbles: true }));
    for (const leave of [blur, hide]) {
      await tab.keyDown("f", "j");
      await hear(tab, "a hum", mid);
      await tab.run(leave);
      await hear(tab, `silence after a ${leave.name}`, silence);
    }
  },

  async "a whisper is just as soft on a telephone headset as on a studio's converter"(open) {
    for (const rate of [8000, 11_025, 16_000, 44_100, 192_000]) {
      const tab = await open(`() => { (${eavesdrop})(); (${plugIn})(${rate}); }`);
      await tab.keyDown("f", "right");
      await hear(tab, `a soft whisper at ${rate} Hz`, sound => air(sound) && sound.loudness > 0.025 && sound.loudness < 0.045);
      await tab.keyUp("f", "right");
    }
  },
});
