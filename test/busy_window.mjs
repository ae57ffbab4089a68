#!/usr/bin/env node
// Whatever is clicked in a busy window, it neither erases the order that another window has saved
// meanwhile, nor puts that steel in the file for the mill.
import assert from "node:assert/strict";
import { setTimeout as sleep } from "node:timers/promises";
import { withChromium } from "./support/chromium.mjs";

const raft = [
  "Raft,,5",
  "Side,Raft,2",
  "Keel,Raft,,10000,EH36,30,2,0,0",
  "Plate,Side,,2000,A,12,2,3,0",
];
const saturdays = "The yard works on Saturdays";

// The last click of each waits for the busy window. There's one for each way into the store.
const deeds = [
  ["Yard", saturdays, "Undo"],
  ["Yard", saturdays, "Undo", "Redo"],
  ["Yard", saturdays],
  ["Side", "Ungroup"],
  ["Plan", "Load the sample tanker", "Replace"],
  ["Steel orders", "Download CSV"],
];

function recordFiles() {
  const create = URL.createObjectURL;
  window.files = [];
  URL.createObjectURL = (file) => (files.push(file), create(file));
}

await withChromium(async (open) => {
  const [buyer, busy] = [await open(), await open()];
  for (const deed of deeds) {
    await buyer.startWith(raft);
    await busy.load();
    await busy.run(recordFiles);
    await busy.click(...deed.slice(0, -1));
    const point = await busy.find(deed.at(-1));
    await buyer.click("Steel orders", "Mark 10.000 t of EH36, 30 mm as ordered");

    // Someone whose click seems to do nothing clicks again.
    const release = await busy.hold();
    await buyer.click("Save");
    const clicks = [busy.clickAt(point), sleep(600).then(() => busy.clickAt(point))];
    await sleep(700);
    release();
    await Promise.all(clicks);
    await sleep(300);

    const files = await busy.run(() => Promise.all(files.map((file) => file.text())));
    assert.deepEqual(files.filter((file) => file.includes("Keel")), [], `${deed}`);
    await busy.click("Steel orders");
    for (const window of [buyer, busy]) {
      assert.equal(await window.text(".weekly h2"), "2.000 t still to order, of 12.000 t", `${deed}`);
    }

    // Once it has caught up, the window can make changes again.
    await busy.click("Mark 2.000 t of A, 12 mm as ordered", "Save");
    await buyer.find("Mark 2.000 t of A, 12 mm as not ordered");
  }
});
