#!/usr/bin/env node
// The chart can be read on paper, however long the season. This measures the PDF itself, since a
// browser may shrink a page to fit its sheet.
import assert from "node:assert/strict";
import { withPage } from "./support/chromium.mjs";
import { papers, readText } from "./support/pdf.mjs";
import { room, show, windows } from "./support/screens.mjs";
import { seesaw, sweeping, wellThumbed } from "./support/seasons.mjs";

const leastPoints = 7;

const inchMargins = { marginTop: 1, marginBottom: 1, marginLeft: 1, marginRight: 1 };
const layouts = { upright: {}, "on its side": { landscape: true }, "with wide margins": inchMargins };
const seasons = [seesaw(1), sweeping(12), seesaw(20), seesaw(40), wellThumbed(41)];

// The numeral and the name of each knot, as the chart on screen has them.
const readKnots = () =>
  [...document.querySelectorAll(".scroller .knot")].map((knot) => [...knot.querySelectorAll("text")].map((it) => it.textContent));

// A drawing that's cut between two sheets has its text on both, and so has too many knots.
function faultsOf(pdf, knots) {
  const runs = readText(pdf);
  const names = new Set(knots.map(([, name]) => name));
  const printed = runs.flatMap((run, at) => (names.has(run.text) && /^\d+$/.test(runs[at - 1].text) ? [[runs[at - 1], run]] : []));
  const smallest = Math.min(...printed.flat().map((run) => run.size));
  return [
    String(printed.flat().map((run) => run.text)) !== String(knots) && "the knots aren't all there, once each",
    printed.some(([numeral, name]) => numeral.sheet !== name.sheet) && "a knot is cut in two",
    smallest < leastPoints && `it's printed at ${smallest.toFixed(1)} points`,
  ].filter(Boolean);
}

await withPage(async (page) => {
  const faults = [];
  for (const season of seasons) {
    await show(page, { save: JSON.stringify(season), clicks: [room(2)] }, windows[0]);
    const knots = await page.run(readKnots);
    assert.equal(knots.length, season.length, "the season was loaded");

    // The entries come after the chart, and their pictures are slow to print.
    await page.run(() => document.querySelectorAll(".entry:nth-child(n + 3)").forEach((entry) => entry.remove()));
    for (const [paper, [paperWidth, paperHeight]] of Object.entries(papers)) {
      for (const [layout, settings] of Object.entries(layouts)) {
        const { data } = await page.send("Page.printToPDF", { paperWidth, paperHeight, ...settings });
        for (const fault of faultsOf(atob(data), knots)) faults.push(`${season.length} rulings, ${paper} ${layout}: ${fault}`);
      }
    }
  }

  assert.deepEqual(faults, []);
});
