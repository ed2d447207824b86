#!/usr/bin/env node
// Two tabs share storage that's really full, and so still takes a save that's no longer than the
// last. A page test's storage only pretends, and takes nothing.
import assert from "node:assert/strict";
import { withPage } from "./support/chromium.mjs";
import { accept, rule } from "./support/controls.mjs";
import { sweeping } from "./support/seasons.mjs";

function fill() {
  let filler = "";
  for (let size = 1 << 23; size >= 1; size >>= 1) {
    try {
      localStorage.filler = filler + "x".repeat(size);
      filler = localStorage.filler;
    } catch {}
  }
}

const readPage = () => [
  document.querySelector("h2").textContent,
  ...[...document.querySelectorAll("[role=alert]")].map((it) => it.textContent.split(/[.,] [A-Za-z]/)[0]),
];

// The page is on that dispute, with just those notices, each given by its first words.
async function expectPage(tab, title, ...notices) {
  await tab.until((wanted) => document.querySelector("h2").textContent === wanted, title);
  assert.deepEqual(await tab.run(readPage), [title, ...notices]);
}

async function press(tab, ...controls) {
  await tab.send("Page.bringToFront");
  await tab.click(...controls);
}

const sign = (tab) => press(tab, ...rule("dead"));
const unsaved = "This game isn’t saved";
const dropped = "This tab’s unsaved changes were dropped";

await withPage(async (first) => {
  await first.run((text) => (localStorage.season = text), JSON.stringify(sweeping(1)));
  await first.reload();
  await sign(first);
  const second = await first.openAnother();
  await first.run(fill);
  await sign(first);
  await expectPage(first, "The Mole", unsaved);

  await press(first, ".take-back");
  await press(second, ".take-back", accept);
  await first.shows(".dropped");
  await press(first, accept);
  await first.until(() => document.querySelectorAll("[role=alert]").length === 2);
  await expectPage(first, "The Spaniel", dropped, "No. 3 couldn’t be taken back");
  await expectPage(second, "The Spaniel");

  // There's room again for the ruling that was taken back, but not for the next.
  await sign(first);
  await expectPage(first, "The Drainpipe");
  await sign(first);
  await expectPage(first, "The Mole", unsaved);
  await expectPage(second, "The Drainpipe");

  await first.run(() => localStorage.removeItem("filler"));
  await sign(first);
  await expectPage(first, "The Trifle");
  await expectPage(second, "The Trifle");
  await first.reload();
  await expectPage(first, "The Trifle");
});
