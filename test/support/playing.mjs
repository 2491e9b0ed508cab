// Ways for the scripts to choose a card, and to play it on a clock that they hold.
import { until } from "./chromium.mjs";

const countInMs = 1800;

// A hold is a key's code, and the milliseconds after the count at which it goes down and comes up.
export const sighBreathAndPitch = [
  ["KeyF", 0, 720], ["KeyD", 720, 1440], ["KeyS", 1440, 2640],
  ["KeyK", 0, 720], ["KeyJ", 720, 1440], ["KeyH", 1440, 2160],
];

export async function cardLabels(tab) {
  return (await tab.texts(".deck button")).map(text => text.replaceAll("★", ""));
}

export async function chooseCard(tab, label) {
  await tab.click(label);
  await until("the card to be chosen", () => tab.texts(".deck [aria-pressed=true]"), ([chosen]) => chosen.startsWith(label));
}

// This runs in the page, and lets the test say when each frame and each key comes. The functions
// below need a tab that was opened with it.
export function holdTheClock() {
  const waiting = [];
  window.requestAnimationFrame = callback => waiting.push(callback);
  window.happen = ({ time, type, code }) => {
    if (type === "frame") return waiting.splice(0).forEach(callback => callback(time));
    const event = new KeyboardEvent(type, { code, key: code, bubbles: true });
    document.activeElement.dispatchEvent(Object.defineProperty(event, "timeStamp", { value: time }));
  };
}

const happen = (tab, event) => tab.run(it => window.happen(it), event);

export const drawFrame = (tab, time) => happen(tab, { type: "frame", time });

// Clicks `button` just after a frame at `clickedAt`, and plays the holds after the count. No other
// frames are drawn but those at the times in `frames`. Returns the time when the last key came up.
export async function play(tab, button, clickedAt, holds, frames = []) {
  await drawFrame(tab, clickedAt);
  await tab.click(button);
  const keys = holds.flatMap(([code, from, to]) => [
    { type: "keydown", code, time: clickedAt + countInMs + from },
    { type: "keyup", code, time: clickedAt + countInMs + to },
  ]);
  const events = [...frames.map(time => ({ type: "frame", time })), ...keys];
  for (const event of events.sort((a, b) => a.time - b.time)) await happen(tab, event);
  return Math.max(...keys.map(key => key.time));
}
