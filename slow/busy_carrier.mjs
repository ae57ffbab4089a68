#!/usr/bin/env node
// One window saves an order while another is busy drawing 12,001 pieces, with an Undo waiting.
//     stet build && SITE=site/tmp/site slow/busy_carrier.mjs
import assert from "node:assert/strict";
import { setTimeout as sleep } from "node:timers/promises";
import { withChromium } from "../test/support/chromium.mjs";

const carrier = [
  "Carrier,,60",
  "Port side,Carrier,5",
  "Keel,Carrier,,10000,EH36,30,2,0,0",
  ...Array.from({ length: 12_000 }, (_, at) => `Plate ${at + 1},Port side,,2000,A,12,2,3,0`),
];

for (const delay of [500, 1000, 1500]) {
  await withChromium(async (open) => {
    const first = await open();
    await first.startWith(carrier);
    await first.click("Steel orders");
    const second = await open();
    await second.click("Yard", "The yard works on Saturdays");
    await sleep(3000);
    await first.click("Mark 10.000 t of EH36, 30 mm as ordered");

    const save = await first.find("Save");
    const [assembly, undo] = [await second.find("Assembly"), await second.find("Undo")];
    await Promise.all([
      second.clickAt(assembly),
      sleep(300).then(() => first.clickAt(save)),
      sleep(300 + delay).then(() => second.clickAt(undo)),
    ]);
    await sleep(3000);

    for (const isReloaded of [false, true]) {
      for (const window of [first, second]) {
        if (isReloaded) await window.load();
        await window.click("Steel orders");
        assert.equal(await window.text(".weekly h2"), "24,000.000 t still to order, of 24,010.000 t");
      }
    }
    console.log(`The order stayed, with Undo ${delay} ms after it.`);
  });
}
