#!/usr/bin/env node
// The page's words stand out from what's behind them. A page test can't see colours.
import assert from "node:assert/strict";
import { withPage } from "./support/chromium.mjs";
import { behind, contrast } from "./support/colours.mjs";
import { screens, show, windows } from "./support/screens.mjs";

// This is WCAG's least ratio for large text.
const leastContrast = 3;

// Gives each piece of text that shows, with its ratio. It leaves out the drawings and disabled buttons.
function measureText(contrast, behind) {
  const hasText = (element) => [...element.childNodes].some((node) => node instanceof Text && node.data.trim());
  const showing = [...document.body.querySelectorAll("*")].filter(
    (element) => hasText(element) && element.checkVisibility() && !element.closest("svg, :disabled, .sr-only"),
  );
  return showing.map((element) => ({
    text: element.textContent,
    ratio: contrast(getComputedStyle(element).color, behind(element)),
  }));
}

await withPage(async (page) => {
  const faults = [], read = new Set();
  for (const scheme of ["light", "dark"]) {
    await page.send("Emulation.setEmulatedMedia", { features: [{ name: "prefers-color-scheme", value: scheme }] });
    for (const screen of screens) {
      await show(page, screen, windows[0]);
      for (const { text, ratio } of await page.run(measureText, contrast, behind)) {
        read.add(text);
        if (ratio < leastContrast) faults.push(`${screen.name}, in ${scheme} mode: ${text}`);
      }
    }
  }

  assert.ok(read.has("This game isn’t saved. ") && read.has("Pulp it"), "the warning and Stet's own dialog were measured");
  assert.deepEqual(faults, [], "these can't be read");
});
