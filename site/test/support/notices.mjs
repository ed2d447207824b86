// Reads back the notices at the top of the page, each by its first words.
import assert from "node:assert/strict";

export const unsaved = "This game isn’t saved";
export const dropped = "This tab’s unsaved changes were dropped";

const readPage = () => [
  document.querySelector("h2").textContent,
  ...[...document.querySelectorAll("[role=alert]")].map((it) => it.textContent.split(/[.,] [A-Za-z]/)[0]),
];

// The page is on that dispute, with just those notices.
export async function expectPage(tab, title, ...notices) {
  await tab.until((wanted) => document.querySelector("h2").textContent === wanted, title);
  assert.deepEqual(await tab.run(readPage), [title, ...notices]);
}
