#!/usr/bin/env node
// Printing a whole season's casebook, on the built site. A page test can't tell that the browser was
// asked to print, or see where the sheets of paper end.
import assert from "node:assert/strict";
import { withPage } from "./support/chromium.mjs";
import { room, rule } from "./support/controls.mjs";
import { papers, readText } from "./support/pdf.mjs";
import { show, windows } from "./support/screens.mjs";
import { lenient } from "./support/seasons.mjs";

// A tagged PDF has a tree of the page's elements, which says what sheet each piece is on. This gives
// the sheets that each list item is on.
function sheetsOfEntries(pdf) {
  const elements = new Map();
  for (const [, id, body] of pdf.matchAll(/(\d+) 0 obj\s*<<\s*\/Type \/StructElem(.*?)endobj/gs)) {
    const sheets = [...body.matchAll(/\/Pg (\d+)/g)].map((match) => match[1]);
    elements.set(id, { isEntry: /\/S \/LI\b/.test(body), parent: body.match(/\/P (\d+)/)[1], sheets });
  }

  const ids = [...elements.keys()];
  const sheetsUnder = (id) =>
    elements.get(id).sheets.concat(ids.filter((child) => elements.get(child).parent === id).flatMap(sheetsUnder));
  return ids.filter((id) => elements.get(id).isEntry).map((id) => [...new Set(sheetsUnder(id))]);
}

await withPage(async (page) => {
  for (let dispute = 0; dispute < 12; dispute++) await page.click(...rule("dead"));

  await page.click(".business button:last-child");
  await page.run(() => {
    window.timesPrinted = 0;
    window.print = () => window.timesPrinted++;
  });
  await page.click(".casebook header button");
  assert.equal(await page.run(() => window.timesPrinted), 1, "the button asks the browser to print");

  for (const [name, [paperWidth, paperHeight]] of Object.entries(papers)) {
    const { data } = await page.send("Page.printToPDF", { paperWidth, paperHeight, generateTaggedPDF: true });
    const entries = sheetsOfEntries(atob(data));
    assert.equal(entries.length, 12, `${name}: every ruling is printed`);
    assert.ok(new Set(entries.flat()).size > 1, `${name}: they take several sheets`);
    assert.ok(entries.every((sheets) => sheets.length === 1), `${name}: none is split between sheets`);
  }

  await show(page, { save: JSON.stringify(lenient(5)), clicks: [room(2)] }, windows[0]);
  for (const [name, [paperWidth, paperHeight]] of Object.entries(papers)) {
    const { data } = await page.send("Page.printToPDF", { paperWidth, paperHeight, generateTaggedPDF: true });
    const entries = sheetsOfEntries(atob(data));
    assert.equal(entries.length, 31, `${name}: five seasons' rulings are printed`);
    assert.ok(entries.every((sheets) => sheets.length === 1), `${name}: none of those is split`);

    const runs = readText(atob(data));
    for (const [ordinal, number] of Object.entries({ first: 1, second: 13, third: 19, fourth: 25, fifth: 29 })) {
      const heading = runs.findIndex((run) => run.text === `The ${ordinal} season`);
      const entry = runs.slice(heading).find((run) => run.text.includes("(No. "));
      assert.ok(entry.text.endsWith(`(No. ${number})`), `${name}: the ${ordinal} season begins with No. ${number}`);
      assert.equal(runs[heading].sheet, entry.sheet, `${name}: the ${ordinal} season's heading is with its first entry`);
    }
  }
});
