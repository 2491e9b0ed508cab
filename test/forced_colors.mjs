#!/usr/bin/env node
// Looks at the page's pixels with forced colors, as in Windows' high contrast.
import assert from "node:assert/strict";
import { runTests, until } from "./support/chromium.mjs";
import { chooseCard, drawFrame, holdTheClock, play, sighBreathAndPitch } from "./support/playing.mjs";

// The sigh, with Mouth 200 late throughout.
const holds = [...sighBreathAndPitch, ["ArrowDown", 200, 1640], ["ArrowLeft", 1640, 2840]];

// Plays that take, presses Listen, and stops the clock partway through the example.
async function openListening(open, scheme) {
  const tab = await open(holdTheClock);
  const features = [{ name: "forced-colors", value: "active" }, { name: "prefers-color-scheme", value: scheme }];
  await tab.send("Emulation.setEmulatedMedia", { features });
  await play(tab, "Your turn", 1000, holds);
  await drawFrame(tab, 9000);
  await until("the marks", () => tab.texts(".mark"), found => found.length > 0);
  await tab.click("Listen");
  await drawFrame(tab, 10_400);
  await until("the line", () => tab.texts(".pen"), found => found.length > 0);
  await settle(tab);
  return tab;
}

function settle(tab) {
  return tab.run(() => document.getAnimations().forEach(animation => animation.cancel()));
}

function boxes(tab, selector) {
  return tab.run(css => [...document.querySelectorAll(css)].map(element => element.getBoundingClientRect().toJSON()), selector);
}

const square = (x, y, size) => ({ x: Math.round(x - size / 2), y: Math.round(y - size / 2), width: size, height: size });

// Whether the picture around an element changes plainly when `flip` is run on it. A second flip undoes the first.
async function isChangedBy(tab, selector, index, flip) {
  const box = (await boxes(tab, selector))[index];
  const around = { x: Math.round(box.x) - 5, y: Math.round(box.y) - 5, width: Math.round(box.width) + 10, height: Math.round(box.height) + 10 };
  const run = () => tab.run(`(css, i) => { (${flip})(document.querySelectorAll(css)[i]) }`, selector, index);
  const before = (await tab.lightness(around)).flat();
  await run();
  const after = (await tab.lightness(around)).flat();
  await run();
  return before.filter((lightness, i) => Math.abs(lightness - after[i]) > 128).length >= 8;
}

const tests = {};
for (const [scheme, background] of [["light", 255], ["dark", 0]]) {
  const isPlain = lightness => Math.abs(lightness - background) > 128;
  const isFilled = async (tab, box) => (await tab.lightness(box)).flat().every(isPlain);

  tests[`on ${scheme}, the line, the dots and the arrows show`] = async open => {
    const tab = await openListening(open, scheme);
    const [[sheet], [pen]] = [await boxes(tab, ".sheet"), await boxes(tab, ".pen")];
    const line = { x: Math.floor(pen.x + pen.width / 2), y: Math.round(sheet.y), width: 1, height: Math.round(sheet.height) - 12 };
    assert.ok(await isFilled(tab, line), "the line has a gap");

    const dots = await boxes(tab, ".breath .met, .pitch .met"), arrows = await boxes(tab, ".mouth .late");
    assert.deepEqual([dots.length, arrows.length], [8, 3]);
    for (const { x, y } of dots) assert.ok(await isFilled(tab, square(x, y + 1, 4)), "a dot is missing");
    for (const { x, y, right } of arrows) {
      assert.ok(await isFilled(tab, square(x + 5, y + 1, 1)), "an arrow's line is missing");
      assert.ok(await isFilled(tab, square(right - 5, y + 1, 3)), "an arrow's head is missing");
    }
  };

  tests[`on ${scheme}, a star is solid if it's earned, and else an outline`] = async open => {
    const tab = await openListening(open, scheme);
    await chooseCard(tab, "Question");
    await settle(tab);

    async function looks(card) {
      const found = [];
      for (const star of await boxes(tab, `.deck [aria-label=${card}] .stars span`)) {
        const isSolid = await isFilled(tab, square(star.x + star.width / 2, star.y + star.height / 2, 2));
        const isShown = (await tab.lightness(star)).flat().some(lightness => Math.abs(lightness - background) > 64);
        found.push(isSolid ? "solid" : isShown ? "outline" : "gone");
      }

      return found;
    }

    assert.deepEqual(await looks("Sigh"), ["solid", "solid", "outline"]);
    assert.deepEqual(await looks("Wow"), ["outline", "outline", "outline"]);
  };

  // The browser takes away backgrounds, shadows and colors, so nothing may be shown by those alone.
  tests[`on ${scheme}, every shape on the sheet shows, and so does all that a card has earned`] = async open => {
    const tab = await openListening(open, scheme);
    const unseen = [];
    async function check(selector, flip) {
      const names = await tab.run(css => [...document.querySelectorAll(css)].map(element => element.classList[0]), selector);
      assert.ok(names.length > 0, `nothing matches ${selector}`);
      for (const [i, name] of names.entries()) {
        if (!await isChangedBy(tab, selector, i, flip)) unseen.push(`${name} in ${selector}`);
      }
    }

    await check(".sheet :is(div, span):empty", element => element.style.opacity = element.style.opacity ? "" : "0");
    await check(".deck [aria-label=Wow] .stars span", element => element.classList.toggle("earned"));
    await check(".deck [aria-label=Wow]", element => element.classList.toggle("alive"));
    await check(".points", element => element.classList.toggle("starred"));
    assert.deepEqual([...new Set(unseen)], []);
  };
}

await runTests(tests);
