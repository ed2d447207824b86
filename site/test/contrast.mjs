#!/usr/bin/env node
// The page's words stand out from what's behind them. A page test can't see colours.
import assert from "node:assert/strict";
import { withPage } from "./support/chromium.mjs";
import { screens, show, windows } from "./support/screens.mjs";

// This is WCAG's least ratio for large text.
const leastContrast = 3;

// Gives each piece of text that shows, with its ratio. It leaves out the drawings and disabled buttons.
function measureText() {
  const paint = new OffscreenCanvas(1, 1).getContext("2d", { willReadFrequently: true });
  function luminance(layers) {
    for (const colour of ["white", ...layers]) {
      paint.fillStyle = colour;
      paint.fillRect(0, 0, 1, 1);
    }

    const [r, g, b] = [...paint.getImageData(0, 0, 1, 1).data].map((part) => ((part / 255 + 0.055) / 1.055) ** 2.4);
    return 0.2126 * r + 0.7152 * g + 0.0722 * b;
  }

  const behind = (element) => (element ? [...behind(element.parentElement), getComputedStyle(element).backgroundColor] : []);
  const hasText = (element) => [...element.childNodes].some((node) => node instanceof Text && node.data.trim());
  const showing = [...document.body.querySelectorAll("*")].filter(
    (element) => hasText(element) && element.checkVisibility() && !element.closest("svg, :disabled, .sr-only"),
  );
  return showing.map((element) => {
    const ground = behind(element);
    const pair = [luminance(ground), luminance([...ground, getComputedStyle(element).color])];
    return { text: element.textContent, contrast: (Math.max(...pair) + 0.05) / (Math.min(...pair) + 0.05) };
  });
}

await withPage(async (page) => {
  const faults = [], read = new Set();
  for (const scheme of ["light", "dark"]) {
    await page.send("Emulation.setEmulatedMedia", { features: [{ name: "prefers-color-scheme", value: scheme }] });
    for (const screen of screens) {
      await show(page, screen, windows[0]);
      for (const { text, contrast } of await page.run(measureText)) {
        read.add(text);
        if (contrast < leastContrast) faults.push(`${screen.name}, in ${scheme} mode: ${text}`);
      }
    }
  }

  assert.ok(read.has("This game isn’t saved. ") && read.has("Pulp it"), "the warning and Stet's own dialog were measured");
  assert.deepEqual(faults, [], "these can't be read");
});
