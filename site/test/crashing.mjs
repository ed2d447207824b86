#!/usr/bin/env node
// Whatever is saved outlasts a browser that's killed. A claim in app.stet says that only signing,
// taking back, standing again and pulping save anything, so this does each. A page test's browser
// never loses a write.
import assert from "node:assert/strict";
import { setTimeout as sleep } from "node:timers/promises";
import { withPage } from "./support/chromium.mjs";
import { accept, rule, standAgain } from "./support/controls.mjs";

// The page can't tell when its write reaches the disk. Chromium keeps a plain one back for longer than this.
const timeForDisk = 2000;

const title = () => document.querySelector("h2").textContent;

// What a crash took comes back a moment after the page opens.
const reach = (page, wanted) => page.until((text) => document.querySelector("h2").textContent === text, wanted);

async function sign(page, rulings) {
  for (let signed = 0; signed < rulings; signed++) await page.click(...rule("dead"));
}

await withPage(
  async function carryOnFromTheFirstRelease(page) {
    await page.run(() => (localStorage.season = `[{"verdict":"dead","deciding":["tea"]}]`));
    await page.reload();
    await sign(page, 3);
    await reach(page, "The Trifle");
    await sleep(timeForDisk);
  },
  async function signAfterACrash(page) {
    await reach(page, "The Trifle");
    await sign(page, 1);
    await sleep(timeForDisk);
  },
  async function takeBack(page) {
    await reach(page, "The Goose");
    for (const dispute of ["The Trifle", "The Mole"]) {
      await page.click(".take-back");
      await page.click(accept);
      await reach(page, dispute);
    }

    await sleep(timeForDisk);
  },
  async function standForASecondSeason(page) {
    await sleep(timeForDisk);
    assert.equal(await page.run(title), "The Mole", "the rulings that were taken back don't return");
    await sign(page, 9);
    await page.click(standAgain);
    await reach(page, "The Mangle");
    await sleep(timeForDisk);
  },
  async function pulp(page) {
    await reach(page, "The Mangle");
    await page.click(".pulp");
    await page.click(accept);
    await reach(page, "The Tea Tent");
    await sleep(timeForDisk);
  },
  async function findItStillPulped(page) {
    await sleep(timeForDisk);
    assert.equal(await page.run(title), "The Tea Tent", "the pulped season doesn't come back");
  },
);
