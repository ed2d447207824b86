#!/usr/bin/env node
// Signed rulings outlast a browser that's killed. A page test's browser never loses a write.
import { setTimeout as sleep } from "node:timers/promises";
import { withPage } from "./support/chromium.mjs";

// The page can't tell when its write reaches the disk. Chromium keeps a plain one back for longer than this.
const timeToWrite = 2000;

// What a crash took comes back a moment after the page opens.
const reach = (page, title) => page.until((wanted) => document.querySelector("h2").textContent === wanted, title);

await withPage(
  async (page) => {
    for (let dispute = 0; dispute < 4; dispute++) {
      for (const control of [".for-dead .verdict", "#marks input", ".sign", ".announcement .primary"]) {
        await page.click(control);
      }
    }

    await reach(page, "The Trifle");
    await sleep(timeToWrite);
  },
  (page) => reach(page, "The Trifle"),
);
