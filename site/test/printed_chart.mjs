#!/usr/bin/env node
// The chart can be read on paper. This measures the PDF itself, since a browser may shrink a page to
// fit its sheet.
import assert from "node:assert/strict";
import { withPage } from "./support/chromium.mjs";
import { papers, readText } from "./support/pdf.mjs";
import { show, windows } from "./support/screens.mjs";
import { seesaw } from "./support/seasons.mjs";

const leastPoints = 7;

await withPage(async (page) => {
  await show(page, { save: JSON.stringify(seesaw(40)), clicks: ["[role=tab]:nth-child(2)"] }, windows[0]);
  for (const [paper, [paperWidth, paperHeight]] of Object.entries(papers)) {
    const { data } = await page.send("Page.printToPDF", { paperWidth, paperHeight });
    const names = readText(atob(data)).filter((run) => ["Tea Tent", "Spaniel"].includes(run.text));
    assert.equal(names.length, 40, `${paper}: every knot is printed`);
    const smallest = Math.min(...names.map((run) => run.size));
    assert.ok(smallest >= leastPoints, `${paper}: the names print at ${smallest.toFixed(1)} points`);
  }
});
