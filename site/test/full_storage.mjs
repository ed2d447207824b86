#!/usr/bin/env node
// Storage that's really full still takes a save that's no longer than the last. A page test's storage
// only pretends, and takes nothing.
import assert from "node:assert/strict";
import { withPage } from "./support/chromium.mjs";
import { accept, room, rule } from "./support/controls.mjs";
import { dropped, expectPage, unsaved } from "./support/notices.mjs";
import { sweeping } from "./support/seasons.mjs";

function fill() {
  let filler = "";
  for (let size = 1 << 23; size >= 1; size >>= 1) {
    try {
      localStorage.filler = filler + "x".repeat(size);
      filler = localStorage.filler;
    } catch {}
  }
}

async function press(tab, ...controls) {
  await tab.send("Page.bringToFront");
  await tab.click(...controls);
}

const sign = (tab) => press(tab, ...rule("dead"));

await withPage(async function shareItBetweenTwoTabs(first) {
  await first.run((text) => (localStorage.season = text), JSON.stringify(sweeping(1)));
  await first.reload();
  await sign(first);
  const second = await first.openAnother();
  await first.run(fill);
  await sign(first);
  await expectPage(first, "The Mole", unsaved);

  await press(first, ".take-back");
  await press(second, ".take-back", accept);
  await first.shows(".dropped");
  await press(first, accept);
  await first.until(() => document.querySelectorAll("[role=alert]").length === 2);
  await expectPage(first, "The Spaniel", dropped, "No. 3 couldn’t be taken back");
  await expectPage(second, "The Spaniel");

  // There's room again for the ruling that was taken back, but not for the next.
  await sign(first);
  await expectPage(first, "The Drainpipe");
  await sign(first);
  await expectPage(first, "The Mole", unsaved);
  await expectPage(second, "The Drainpipe");

  await first.run(() => localStorage.removeItem("filler"));
  await sign(first);
  await expectPage(first, "The Trifle");
  await expectPage(second, "The Trifle");
  await first.reload();
  await expectPage(first, "The Trifle");
});

await withPage(async function pulpWhileItIsFull(page) {
  await page.click(...rule("counts"), ...rule("counts"));
  await page.run(fill);
  await page.click(...rule("counts"));
  await expectPage(page, "The Mole", unsaved);

  await page.click(".pulp", accept);
  await expectPage(page, "The Tea Tent");
  await page.reload();
  await expectPage(page, "The Tea Tent");
  await page.click(room(2));
  await expectPage(page, "The Casebook");
  assert.equal(await page.run(() => document.querySelectorAll(".entry").length), 0, "the book is empty");
});
