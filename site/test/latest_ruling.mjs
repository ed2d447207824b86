#!/usr/bin/env node
// The chart opens with the latest ruling between its edges, wherever it's shown and however long the
// season. The page stays at its top, and the first ruling can still be scrolled to.
import assert from "node:assert/strict";
import { withPage } from "./support/chromium.mjs";
import { accept, choose, mark, nextBusiness, overturn, room } from "./support/controls.mjs";
import { show, windows } from "./support/screens.mjs";
import { seesaw, sweeping, wellThumbed } from "./support/seasons.mjs";

async function lookAtChart() {
  await new Promise(requestAnimationFrame);
  const scroller = document.querySelector(".scroller");
  const knots = [...scroller.querySelectorAll(".knot")];
  function isInSight(knot) {
    const [frame, box] = [scroller.getBoundingClientRect(), knot.getBoundingClientRect()];
    return frame.left <= box.left && box.right <= frame.right;
  }

  const seen = { knots: knots.length, showsLatest: isInSight(knots.at(-1)), pageAt: [scrollX, scrollY] };
  scroller.scrollBy(-scroller.scrollWidth, 0);
  await new Promise(requestAnimationFrame);
  return { ...seen, reachesFirst: isInSight(knots[0]) };
}

async function expectLatest(page, knots, place) {
  const wanted = { knots, showsLatest: true, pageAt: [0, 0], reachesFirst: true };
  assert.deepEqual(await page.run(lookAtChart), wanted, `${place}, with ${knots} rulings`);
}

await withPage(async (page) => {
  for (const size of [[390, 800], [1280, 800]]) {
    await show(page, { save: "[]", clicks: [] }, size);
    for (const [position, { verdict }] of seesaw(40).entries()) {
      const overturning = position ? [overturn(position), accept] : [];
      await page.click(choose(verdict), mark(verdict === "dead" ? 2 : 1), ...overturning, ".sign");
      await page.shows(".announcement");
      await expectLatest(page, position + 1, `the announcement at ${size[0]} pixels`);
      await page.click(nextBusiness);
    }
  }

  for (const season of [seesaw(1), sweeping(7), sweeping(12), seesaw(17), wellThumbed(100)]) {
    for (const size of [...windows, [2560, 1300]]) {
      await show(page, { save: JSON.stringify(season), clicks: [room(2)] }, size);
      await expectLatest(page, season.length, `the Casebook at ${size[0]} pixels`);
    }
  }
});
