#!/usr/bin/env node
// Every dialog opens at its beginning, however long it is and however small the window.
import assert from "node:assert/strict";
import { withPage } from "./support/chromium.mjs";
import { screens, show, windows } from "./support/screens.mjs";

function openDialog() {
  const dialog = document.querySelector("dialog[open]");
  if (!dialog) return null;
  const heading = dialog.querySelector("h2").getBoundingClientRect();
  return { isAtBeginning: dialog.scrollTop === 0 && heading.top >= 0 && heading.bottom <= innerHeight };
}

await withPage(async (page) => {
  const faults = [];
  let dialogs = 0;
  for (const screen of screens) {
    for (const size of windows) {
      await show(page, screen, size);
      const dialog = await page.run(openDialog);
      if (!dialog) break;
      dialogs++;
      if (!dialog.isAtBeginning) faults.push(`${screen.name}, at ${size.join(" by ")}`);
    }
  }

  assert.ok(dialogs >= 5 * windows.length, "the dialogs were opened");
  assert.deepEqual(faults, [], "these open with their beginning out of sight");
});
