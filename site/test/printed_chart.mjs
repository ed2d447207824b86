#!/usr/bin/env node
// The chart can be read on paper, however long the season. This measures the PDF itself, since a
// browser may shrink a page to fit its sheet.
import assert from "node:assert/strict";
import { withPage } from "./support/chromium.mjs";
import { room } from "./support/controls.mjs";
import { papers, readSheets, readText } from "./support/pdf.mjs";
import { show, windows } from "./support/screens.mjs";
import { lenient, seesaw, sweeping, wellThumbed } from "./support/seasons.mjs";

const leastPoints = 7;

const inchMargins = { marginTop: 1, marginBottom: 1, marginLeft: 1, marginRight: 1 };
const layouts = { upright: {}, "on its side": { landscape: true }, "with wide margins": inchMargins };

// The last has a tag that's longer than a sheet.
const seasons = [seesaw(1), sweeping(12), seesaw(20), lenient(5), seesaw(40), wellThumbed(41), wellThumbed(500)];

// The numeral and the name of each knot, as the chart on screen has them.
const readKnots = () =>
  [...document.querySelectorAll(".scroller .knot")].map((knot) => [...knot.querySelectorAll("text")].map((it) => it.textContent));

// A drawing that's cut between two sheets has its text on both, and so has too many knots.
function faultsOf(pdf, knots) {
  const runs = readText(pdf);
  const names = new Set(knots.map(([, name]) => name));
  const printed = runs.flatMap((run, at) => (names.has(run.text) && /^\d+$/.test(runs[at - 1].text) ? [[runs[at - 1], run]] : []));
  const tagged = runs.filter((run) => /^Nos?\. /.test(run.text));
  const knotAbove = (tag) => printed.findLast(([, name]) => name.sheet === tag.sheet && name.y > tag.y);
  const smallest = Math.min(...[...printed.flat(), ...tagged].map((run) => run.size));
  return [
    String(printed.flat().map((run) => run.text)) !== String(knots) && "the knots aren't all there, once each",
    printed.some(([numeral, name]) => numeral.sheet !== name.sheet) && "a knot is cut in two",
    !tagged.every(knotAbove) && "a tag begins on the sheet after its knot",
    smallest < leastPoints && `it's printed at ${smallest.toFixed(1)} points`,
  ].filter(Boolean);
}

// Each thread as the entries give it, such as "9 overturned 8".
function readEntries() {
  const strands = { Follows: "followed", Distinguishes: "distinguished", Overturns: "overturned" };
  return [...document.querySelectorAll(".entry")].flatMap((entry, position) =>
    [...entry.querySelectorAll(".treatment")].flatMap(({ textContent: line }) =>
      [...line.split(", which reopens")[0].matchAll(/No\. (\d+)/g)].map(
        ([, earlier]) => `${position + 1} ${strands[line.split(" ")[0]]} ${earlier}`,
      ),
    ),
  );
}

// Each thread as a reader would trace it, going by where things are drawn. It's found twice, once
// from each of its knots.
function traceThreads() {
  const traced = [];
  for (const row of document.querySelectorAll(".printed-row")) {
    function touching(selector, path, length) {
      const { x, y } = path.getPointAtLength(length).matrixTransform(path.getScreenCTM());
      return [...row.querySelectorAll(selector)].find((it) => {
        const { left, right, top, bottom } = it.getBoundingClientRect();
        return left < x && x < right && top - 8 < y && y < bottom + 8;
      });
    }

    const numberAt = (path, length) => Number(touching(".knot", path, length)?.querySelector(".numeral").textContent);
    for (const path of row.querySelectorAll("path")) {
      const strand = path.getAttribute("class").match(/strand-(\w+)/)[1];
      const [here, there] = [numberAt(path, 0), numberAt(path, path.getTotalLength())];
      if (there && there !== here) traced.push(...Array(2).fill(`${here} ${strand} ${there}`));
    }

    for (const tag of row.querySelectorAll(".tag")) {
      const ends = [...row.querySelectorAll(".loose-end")].filter((it) => touching(".tag", it, it.getTotalLength()) === tag);
      for (const line of tag.children) {
        const [words, ...others] = line.textContent.match(/^\D+|\d+/g);
        const strand = { Foll: "followed", Dist: "distinguished", Over: "overturned" }[words.slice(0, 4)];
        const end = ends.find((it) => it.matches(`.strand-${strand}`));
        const here = end && line.scrollWidth <= line.clientWidth ? numberAt(end, 0) : "nowhere";
        traced.push(...others.map((other) => (words.includes(" by ") ? `${other} ${strand} ${here}` : `${here} ${strand} ${other}`)));
      }
    }
  }

  return traced;
}

await withPage(async (page) => {
  const faults = [];
  for (const season of seasons) {
    await show(page, { save: JSON.stringify(season), clicks: [room(2)] }, windows[0]);
    const knots = await page.run(readKnots);
    assert.equal(knots.length, season.filter(Boolean).length, "the season was loaded");

    // This is the width of A4 inside margins of an inch.
    const threads = await page.run(readEntries);
    await page.send("Emulation.setDeviceMetricsOverride", { width: 602, height: 800, deviceScaleFactor: 1, mobile: false });
    await page.send("Emulation.setEmulatedMedia", { media: "print" });
    assert.ok(threads.length >= season.length / 2 - 1, "the entries were read");
    assert.deepEqual((await page.run(traceThreads)).sort(), [...threads, ...threads].sort(), "each thread can be followed");
    await page.send("Emulation.setEmulatedMedia", { media: "" });

    // The entries come after the chart, and their pictures are slow to print.
    await page.run(() => document.querySelectorAll(".entry:nth-child(n + 3)").forEach((entry) => entry.remove()));
    for (const [paper, [paperWidth, paperHeight]] of Object.entries(papers)) {
      for (const [layout, settings] of Object.entries(layouts)) {
        const { data } = await page.send("Page.printToPDF", { paperWidth, paperHeight, ...settings });
        for (const fault of faultsOf(atob(data), knots)) faults.push(`${season.length} rulings, ${paper} ${layout}: ${fault}`);
      }
    }
  }

  assert.deepEqual(faults, []);

  // What's drawn on each sheet is the same with a knot chosen, and with its entry looked up.
  const print = async () => readSheets(atob((await page.send("Page.printToPDF", {})).data));
  await show(page, { save: JSON.stringify(lenient(1)), clicks: [room(2)] }, windows[0]);
  const plain = await print();
  await page.click("#knot-7");
  await page.click(".offer button");
  await page.shows(".picked");
  assert.ok(plain.length > 1 && String(await print()) === String(plain), "printing ignores the chosen knot");
});
