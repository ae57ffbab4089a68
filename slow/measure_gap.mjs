#!/usr/bin/env node
// Measures how close two windows' saves have to be for neither to be refused. It takes the number
// of pieces and of tries, and the most milliseconds between the two clicks.
//     stet build && SITE=site/tmp/site slow/measure_gap.mjs 1 300 5
import { setTimeout as sleep } from "node:timers/promises";
import { withChromium } from "../test/support/chromium.mjs";

const [pieces = 1, tries = 300, spread = 5] = process.argv.slice(2).map(Number);
const plates = Array.from({ length: pieces }, (_, at) => `Plate ${at},Raft,,2000,A,12,2,3,0`);

// A save begins by setting its cookie.
function timeSaves() {
  const { get, set } = Object.getOwnPropertyDescriptor(Document.prototype, "cookie");
  Object.defineProperty(document, "cookie", {
    get,
    set(text) {
      window.began = performance.timeOrigin + performance.now();
      set.call(document, text);
    },
  });
}

// Returns when the save began, or null if it was refused.
function changeAt(time) {
  window.began = null;
  while (performance.timeOrigin + performance.now() < time);
  document.querySelector("[role=switch]").click();
  return window.began;
}

await withChromium(async (open) => {
  const first = await open();
  await first.startWith(["Raft,,5", ...plates]);
  const windows = [first, await open()];
  for (const window of windows) {
    await window.click("Yard");
    await window.run(timeSaves);
  }

  const gaps = [];
  for (let count = 0; count < tries; count++) {
    const time = Date.now() + 100;
    const [a, b] = await Promise.all(
      windows.map((window) => window.run(changeAt, time + Math.random() * spread)),
    );
    if (a && b) gaps.push(Math.abs(a - b));
    await sleep(pieces / 10);
    for (const window of windows) await window.settle();
  }
  const widest = Math.max(0, ...gaps).toFixed(1);
  console.log(`Both saved in ${gaps.length} of ${tries} tries, at most ${widest} ms apart.`);
});
