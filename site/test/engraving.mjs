#!/usr/bin/env node
// Every name and prize on the trophy can be read, however many seasons there are and however small the window.
import assert from "node:assert/strict";
import { withPage } from "./support/chromium.mjs";
import { room } from "./support/controls.mjs";
import { show, windows } from "./support/screens.mjs";
import { lenient, secondThoughts, wellThumbed } from "./support/seasons.mjs";

const leastPixels = 12;

function readPlates() {
  const cabinet = document.querySelector(".cabinet").getBoundingClientRect();
  return [...document.querySelectorAll(".plate p")].map((line) => {
    const range = document.createRange();
    range.selectNodeContents(line);
    const [words, brass] = [range.getBoundingClientRect(), line.getBoundingClientRect()];
    line.scrollIntoView({ block: "center" });
    const { x, y, width, height } = range.getBoundingClientRect();
    return {
      text: line.textContent,
      pixels: Math.min(parseFloat(getComputedStyle(line).fontSize), words.height),
      fits: [brass, cabinet].every((box) => box.left <= words.left && words.right <= box.right),
      isUncovered: document.elementFromPoint(x + width / 2, y + height / 2) === line,
    };
  });
}

await withPage(async (page) => {
  for (const [save, lines] of [[lenient(1), 24], [lenient(5), 62], [secondThoughts, 32], [wellThumbed(41), 53]]) {
    for (const size of windows) {
      const place = `${save.length} steps, at ${size.join(" by ")}`;
      await show(page, { save: JSON.stringify(save), clicks: [room(3)] }, size);
      const read = await page.run(readPlates);
      assert.equal(read.length, lines, `${place}: the plates were read`);
      assert.deepEqual(read.filter((it) => it.pixels < leastPixels || !it.fits || !it.isUncovered), [], place);
      assert.ok(await page.run(() => document.documentElement.scrollWidth <= innerWidth), `${place}: the page fits`);
    }
  }
});
