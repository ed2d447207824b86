#!/usr/bin/env node
// The game can be played in a browser that refuses it all access to storage, even to read.
import assert from "node:assert/strict";
import { withStorageBlocked } from "./support/chromium.mjs";
import { accept, rule } from "./support/controls.mjs";
import { expectPage, unsaved } from "./support/notices.mjs";

const readMarks = () => [...document.querySelectorAll("#marks label:has(:checked)")].map((it) => it.textContent);

await withStorageBlocked(async (page) => {
  await assert.rejects(page.run(() => localStorage.length), /SecurityError/, "the browser refuses");
  await expectPage(page, "The Tea Tent");

  await page.click(...rule("counts"));
  await expectPage(page, "The Spaniel", unsaved);

  await page.click(".take-back", accept);
  await expectPage(page, "The Tea Tent");
  assert.deepEqual(await page.run(readMarks), ["It arrived under its own steam"]);
});
