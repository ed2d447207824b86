// Whatever the keyboard is on can be seen, on every screen and in either direction.
import assert from "node:assert/strict";
import { screens, show } from "./screens.mjs";

const shift = 8;

// A control is in sight if its middle isn't covered or out of the window. A panel may be taller than
// the window, so only controls are judged. This gives null once the focus has been all the way round.
function lookAtFocus() {
  const focused = document.activeElement;
  window.visited ??= new Set();
  if (window.visited.has(focused)) return null;
  window.visited.add(focused);
  if (!focused.matches("button, input, [role=button]")) return { isInSight: true };

  const { x, y, width, height } = focused.getBoundingClientRect();
  const isInSight = focused.contains(document.elementFromPoint(x + width / 2, y + height / 2));
  return { isInSight, name: focused.ariaLabel ?? (focused.closest("label") ?? focused).textContent };
}

async function tabRound(page, modifiers) {
  const stops = [];
  await page.run(() => window.visited?.clear());
  for (;;) {
    await page.send("Input.dispatchKeyEvent", { type: "keyDown", key: "Tab", windowsVirtualKeyCode: 9, modifiers });
    const stop = await page.run(lookAtFocus);
    if (!stop) return stops;
    stops.push(stop);
  }
}

export async function checkFocus(page, windows) {
  await page.send("Emulation.setFocusEmulationEnabled", { enabled: true });
  const faults = new Set();
  for (const screen of screens) {
    for (const size of windows) {
      const place = `${screen.name}, at ${size.join(" by ")}`;
      await show(page, screen, size);
      const stops = [...(await tabRound(page, 0)), ...(await tabRound(page, shift))];
      assert.ok(stops.some((stop) => stop.name), `${place}: the keyboard reaches a control`);
      for (const stop of stops.filter((it) => !it.isInSight)) faults.add(`${place}: ${stop.name}`);
    }
  }

  assert.deepEqual([...faults], [], "these have the focus while they're out of sight");
}
