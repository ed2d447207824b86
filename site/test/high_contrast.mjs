#!/usr/bin/env node
// The chart can be read in a high-contrast theme. A browser forces the colours of text and
// backgrounds there, but leaves a drawing's alone.
import assert from "node:assert/strict";
import { withPage } from "./support/chromium.mjs";
import { room, show, windows } from "./support/screens.mjs";
import { lenient } from "./support/seasons.mjs";

const leastContrast = { name: 4.5, thread: 3, ring: 3 };

// The Mole overturns No. 1, which reopens No. 3.
const save = JSON.stringify(lenient(1).slice(0, 3));
const overturning = [`[aria-label="Overturn No. 1"]`, "dialog .danger", "#marks input", ".sign"];
const charts = [
  { name: "an announcement", save, clicks: overturning },
  { name: "the casebook", save, clicks: [...overturning, room(2)] },
];

// Gives how each part of the chart stands out, and how each line in the key and each thread looks.
function measureChart() {
  const paint = new OffscreenCanvas(1, 1).getContext("2d", { willReadFrequently: true });
  function luminance(layers) {
    for (const colour of ["white", ...layers.filter((it) => it !== "none")]) {
      paint.fillStyle = colour;
      paint.fillRect(0, 0, 1, 1);
    }

    const [r, g, b] = [...paint.getImageData(0, 0, 1, 1).data].map((part) => ((part / 255 + 0.055) / 1.055) ** 2.4);
    return 0.2126 * r + 0.7152 * g + 0.0722 * b;
  }

  function contrast(colour, ground) {
    const pair = [luminance(ground), luminance([...ground, colour])];
    return (Math.max(...pair) + 0.05) / (Math.min(...pair) + 0.05);
  }

  const style = getComputedStyle;
  const all = (selector) => [...document.querySelectorAll(selector)];
  const behind = (element) => (element ? [...behind(element.parentElement), style(element).backgroundColor] : []);
  const inKnot = (element) => [...behind(element), style(element.closest(".choice").querySelector("rect")).fill];
  const strand = (element) => element.classList.value.match(/strand-(\w+)/)[1];
  const look = (colour, width, isDashed) => `${colour}, ${parseFloat(width)} wide, ${isDashed ? "dashed" : "solid"}`;
  return {
    parts: [
      ...all("#chart .name").map((it) => ["name", contrast(style(it).fill, inKnot(it))]),
      ...all("#chart .thread").map((it) => ["thread", contrast(style(it).stroke, behind(it))]),
      ...all("#chart :focus-visible rect").flatMap((it) => [behind(it), inKnot(it)].map((ground) => ["ring", contrast(style(it).stroke, ground)])),
    ],
    key: all(".key").map((it) => {
      const line = style(it, "::before");
      return [strand(it), look(line.borderTopColor, line.borderTopWidth, line.borderTopStyle === "dashed")];
    }),
    threads: all("#chart .thread").map((it) => [strand(it), look(style(it).stroke, style(it).strokeWidth, style(it).strokeDasharray !== "none")]),
    struckOut: all("#chart .name").filter((it) => style(it).textDecorationLine === "line-through").map((it) => it.textContent),
  };
}

function faultsOf({ parts, key, threads }) {
  const lines = new Map(key);
  return [
    ...parts.filter(([part, ratio]) => ratio < leastContrast[part]).map(([part, ratio]) => `a ${part} is at ${ratio.toFixed(1)} to 1`),
    new Set(lines.values()).size !== 3 && "two lines in the key are alike",
    ...threads.filter(([strand, look]) => look !== lines.get(strand)).map(([strand]) => `"${strand}" isn't as the key has it`),
  ].filter(Boolean);
}

// The ring is only drawn for someone who's using the keyboard.
async function reachKnot(page, position) {
  await page.send("Input.dispatchKeyEvent", { type: "keyDown", key: "Tab", windowsVirtualKeyCode: 9 });
  await page.run((id) => document.getElementById(id).focus(), `knot-${position}`);
  await page.shows(`#knot-${position}:focus-visible`);
}

await withPage(async (page) => {
  await page.send("Emulation.setFocusEmulationEnabled", { enabled: true });
  const faults = new Set();
  for (const theme of ["dark", "light"]) {
    const features = [{ name: "forced-colors", value: "active" }, { name: "prefers-color-scheme", value: theme }];
    await page.send("Emulation.setEmulatedMedia", { features });
    for (const chart of charts) {
      await show(page, chart, windows[0]);
      for (const position of [0, 1, 2, 3]) {
        await reachKnot(page, position);
        const measured = await page.run(measureChart);
        assert.deepEqual(measured.struckOut, ["Tea Tent", "Drainpipe"]);
        assert.deepEqual(measured.threads.map(([strand]) => strand).filter((it) => it !== "distinguished"), ["followed", "followed", "overturned"]);
        for (const fault of faultsOf(measured)) faults.add(`${chart.name}, in a ${theme} theme: ${fault}`);
      }
    }
  }

  assert.deepEqual([...faults], [], "these can't be read");
});
