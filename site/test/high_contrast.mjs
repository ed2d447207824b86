#!/usr/bin/env node
// The chart can be read in a high-contrast theme. A browser forces the colours of text and
// backgrounds there, but leaves a drawing's alone.
import assert from "node:assert/strict";
import { withPage } from "./support/chromium.mjs";
import { behind, contrast } from "./support/colours.mjs";
import { accept, mark, overturn, room } from "./support/controls.mjs";
import { show, windows } from "./support/screens.mjs";
import { lenient, wellThumbed } from "./support/seasons.mjs";

const leastContrast = { name: 4.5, thread: 3, ring: 3 };

// The Mole overturns No. 1, which reopens No. 3.
const save = JSON.stringify(lenient(1).slice(0, 3));
const overturning = [overturn(1), accept, mark(1), ".sign"];
const charts = [
  { name: "an announcement", save, clicks: overturning, struckOut: ["Tea Tent", "Drainpipe"] },
  { name: "the casebook", save, clicks: [...overturning, room(2)], struckOut: ["Tea Tent", "Drainpipe"] },
  { name: "a well-thumbed casebook", save: JSON.stringify(wellThumbed(8)), clicks: [room(2)], struckOut: ["Mole", "Goose", "Mole"] },
  { name: "a meeting", save: JSON.stringify(lenient(1)), clicks: [], struckOut: [] },
];

// Gives how each part of the chart stands out, and how each line in the key and each thread looks.
// It leaves out whatever has been faded.
function measureChart(contrast, behind) {
  const style = getComputedStyle;
  const all = (selector) => [...document.querySelectorAll(selector)];
  const unfaded = (selector) => all(selector).filter((it) => style(it.closest(".choice") ?? it).opacity === "1");
  const inKnot = (element) => [...behind(element), style(element.closest(".choice").querySelector("rect")).fill];
  const strand = (element) => element.classList.value.match(/strand-(\w+)/)[1];
  const look = (colour, width, isDashed) => ({ colour, width: parseFloat(width), isDashed });
  return {
    parts: [
      ...unfaded("#chart .name").map((it) => ["name", contrast(style(it).fill, inKnot(it))]),
      ...unfaded("#chart .thread").map((it) => ["thread", contrast(style(it).stroke, behind(it))]),
      ...all("#chart :focus-visible rect").flatMap((it) => [behind(it), inKnot(it)].map((ground) => ["ring", contrast(style(it).stroke, ground)])),
    ],
    key: all(".key").map((it) => {
      const line = style(it, "::before");
      return [strand(it), look(line.borderTopColor, line.borderTopWidth, line.borderTopStyle === "dashed")];
    }),
    threads: all("#chart .thread").map((it) => {
      const line = style(it);
      return [strand(it), look(line.stroke, line.strokeWidth, line.strokeDasharray !== "none"), it.matches(".picked")];
    }),
    struckOut: all("#chart .name").filter((it) => style(it).textDecorationLine === "line-through").map((it) => it.textContent),
  };
}

// A thread that's been picked out is thicker than the key's line.
const matches = (line, thread, isPicked) =>
  thread.colour === line.colour && thread.isDashed === line.isDashed && (isPicked ? thread.width > line.width : thread.width === line.width);

// A theme may have just the one colour for text, so the key's lines have to differ without it.
function faultsOf({ parts, key, threads }) {
  const lines = new Map(key);
  return [
    ...parts.filter(([part, ratio]) => ratio < leastContrast[part]).map(([part, ratio]) => `a ${part} is at ${ratio.toFixed(1)} to 1`),
    new Set(key.map(([, line]) => `${line.width} ${line.isDashed}`)).size !== 3 && "two lines in the key are alike",
    ...threads.filter(([strand, ...thread]) => !matches(lines.get(strand), ...thread)).map(([strand]) => `"${strand}" isn't as the key has it`),
  ].filter(Boolean);
}

// The ring is only drawn for someone who's using the keyboard.
async function reachKnot(page, position) {
  await page.send("Input.dispatchKeyEvent", { type: "keyDown", key: "Tab", windowsVirtualKeyCode: 9 });
  await page.run((id) => document.getElementById(id).focus(), `knot-${position}`);
  await page.shows(`#knot-${position}:focus-visible`);
}

await withPage(async (page) => {
  await page.send("Emulation.setFocusEmulationEnabled", { enabled: true });
  const faults = new Set(), met = new Set();
  for (const theme of ["dark", "light"]) {
    const features = [{ name: "forced-colors", value: "active" }, { name: "prefers-color-scheme", value: theme }];
    await page.send("Emulation.setEmulatedMedia", { features });
    for (const chart of charts) {
      await show(page, chart, windows[0]);
      const knots = await page.run(() => document.querySelectorAll(".choice").length);

      // The ring goes round the knots with none chosen, and again with each one chosen.
      for (let chosen = -1; chosen < knots; chosen++) {
        if (chosen >= 0) await page.click(`#knot-${chosen}`);
        for (let position = 0; position < knots; position++) {
          await reachKnot(page, position);
          const measured = await page.run(measureChart, contrast, behind);
          assert.deepEqual(measured.struckOut, chart.struckOut);
          for (const [name] of [...measured.parts, ...measured.threads]) met.add(name);
          for (const fault of faultsOf(measured)) faults.add(`${chart.name}, in a ${theme} theme: ${fault}`);
        }
      }
    }
  }

  assert.deepEqual([...met].sort(), ["distinguished", "followed", "name", "overturned", "ring", "thread"], "all of these were measured");
  assert.deepEqual([...faults], [], "these can't be read");
});
