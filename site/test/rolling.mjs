#!/usr/bin/env node
// The bowl's animation, on the built site. A page test only ever sees where the bowl ends up.
import assert from "node:assert/strict";
import { withPage } from "./support/chromium.mjs";
import { choose, mark, nextBusiness, standAgain } from "./support/controls.mjs";

// Winds the animation by hand, so that a slow machine sees the same. At each tenth of it, this gives
// the middle of the bowl, in the drawing's units, and how far that is from the dotted trail.
function watchTheBowl() {
  const scene = document.querySelector(".rolling");
  const [bowl, trail] = [scene.querySelector(".bowl"), scene.querySelector(".trail")];
  const dots = Array.from({ length: trail.getTotalLength() + 2 }, (_, at) => trail.getPointAtLength(at));
  const [animation] = bowl.getAnimations();
  const { endTime } = animation.effect.getComputedTiming();
  const stops = Array.from({ length: 11 }, (_, tenth) => {
    animation.currentTime = (endTime * tenth) / 10;
    const { e: x, f: y } = scene.getScreenCTM().inverse().multiply(bowl.getScreenCTM());
    const astray = Math.min(...dots.map((dot) => Math.hypot(dot.x - x, dot.y - y)));
    return { place: `${Math.round(x)} ${Math.round(y)}`, astray };
  });
  return { endTime, stops };
}

// The far edge of the green is 223 units down the picture.
const leavesTheGreen = () => ({
  isFact: document.querySelector(".for-dead .facts").textContent.includes("It left the green"),
  isDrawn: document.querySelector(".rolling .trail").getBBox().y < 223,
});

const bowlsRolling = () => [...document.querySelectorAll(".bowl")].flatMap((bowl) => bowl.getAnimations()).length;

async function expectOneRoll(page) {
  const title = await page.run(() => document.querySelector("h2").textContent);
  assert.equal(await page.run(bowlsRolling), 1, `${title}: its bowl rolls, and those in the citations don't`);
  const { endTime, stops } = await page.run(watchTheBowl);
  assert.equal(endTime, 4400, `${title}: it pauses, and then rolls for four seconds`);
  assert.equal(stops[0].place, "104 306", `${title}: it starts at the mat`);
  assert.equal(stops[10].place, "478 296", `${title}: it stops by the jack`);
  assert.equal(new Set(stops.map((stop) => stop.place)).size, 11, `${title}: it keeps moving`);
  assert.ok(stops.every((stop) => stop.astray < 1), `${title}: it keeps to its trail`);
  assert.equal(await page.run(bowlsRolling), 0, `${title}: it rolls once`);
}

await withPage(async (page) => {
  const prefer = (value) =>
    page.send("Emulation.setEmulatedMedia", { features: [{ name: "prefers-reduced-motion", value }] });

  // This stops the clock that animations run by.
  await page.send("Animation.setPlaybackRate", { playbackRate: 0 });

  await prefer("reduce");
  await page.click(".replay");
  assert.equal(await page.run(bowlsRolling), 0, "nothing rolls for someone who asked for less motion");
  await prefer("no-preference");

  const courses = new Set();
  for (let dispute = 0; dispute < 23; dispute++) {
    if (dispute === 12 || dispute === 18) await page.click(standAgain);
    await page.shows(".hearing");
    if (dispute >= 12) {
      const { isFact, isDrawn } = await page.run(leavesTheGreen);
      assert.equal(isDrawn, isFact, `dispute ${dispute + 1}: the trail leaves the green just if the bowl did`);
      courses.add(isFact);
    }

    await expectOneRoll(page);
    await page.click(".replay");
    await page.until(bowlsRolling);
    await expectOneRoll(page);

    await page.click(choose("dead"));
    await page.click(mark(1));
    assert.equal(await page.run(bowlsRolling), 0, "drafting a ruling doesn't bowl it again");
    await page.click(".sign");
    await page.click(nextBusiness);
  }

  assert.equal(courses.size, 2, "the later disputes had both kinds of trail");
});
