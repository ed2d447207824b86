// Every screen of the page at its most crowded, for the scripts that check what can be seen.
import { accept, choose, compare, mark, nextBusiness, overturn, room } from "./controls.mjs";
import { lenient, secondThoughts, sweeping } from "./seasons.mjs";

export const windows = [[1280, 800], [1366, 650], [640, 512], [844, 390], [390, 664], [320, 568]];

// All eleven rulings are cited in the Final.
const toTheFinal = JSON.stringify(sweeping(11));

const everyMark = [choose("counts"), ...[1, 2, 3, 4, 5].map(mark)];
const signed = [choose("dead"), mark(1), ".sign"];
const overturned = [overturn(1), accept, ...[1, 2, 3, 4, 5].map(mark), ".sign"];

export const screens = [
  { name: "the first dispute", save: "[]", clicks: [] },
  { name: "the Final", clicks: [] },
  { name: "a draft with no marks", clicks: [choose("counts")] },
  { name: "a draft with citations to answer", clicks: [choose("counts"), mark(1)] },
  { name: "a draft with every mark", clicks: everyMark },
  {
    name: "a draft that reaches new disputes and rehearings",
    save: JSON.stringify(sweeping(10)),
    clicks: [overturn(1), accept, ...[1, 2, 3, 4].map(mark)],
  },
  { name: "a difference to find", clicks: [compare(11)] },
  { name: "a false difference", clicks: [compare(11), ".case button"] },
  { name: "a long overturning", clicks: [overturn(1)] },
  { name: "a short overturning", clicks: [overturn(11)] },
  { name: "an announcement", clicks: overturned },
  { name: "a rehearing", clicks: [...overturned, nextBusiness] },
  { name: "the casebook", clicks: [...overturned, room(2)] },
  { name: "the trophy", clicks: [...overturned, room(3)] },
  { name: "the general meeting", clicks: [...signed, nextBusiness] },
  { name: "a try-on", save: JSON.stringify([...lenient(1), null]), clicks: [choose("dead"), mark(1)] },
  { name: "a rehearing from an earlier season", save: JSON.stringify(secondThoughts), clicks: [] },
  { name: "the last meeting", save: JSON.stringify(lenient(5)), clicks: [] },
  { name: "a chosen knot", save: JSON.stringify(lenient(2)), clicks: [room(2), "#knot-7"] },
  { name: "a taking back to confirm", clicks: [...overturned, ".take-back"] },
  { name: "a taking back that's refused", save: JSON.stringify([...lenient(1), null]), clicks: [".take-back"] },
  { name: "a pulping to confirm", clicks: [".pulp"] },
  { name: "an unreadable save", save: "jam", clicks: [] },
  { name: "a failed save", isStorageFull: true, clicks: signed },
];

// The newer save is under a key of Stet's choosing, and would come first.
function saveAsTheFirstRelease(text) {
  for (const key of Object.keys(localStorage).filter((it) => it.endsWith("season"))) localStorage.removeItem(key);
  localStorage.season = text;
}

function refuseToSave() {
  Storage.prototype.setItem = () => {
    throw new DOMException("The storage is full.", "QuotaExceededError");
  };
}

// Lets the page draw, and skips to the end of whatever is moving.
async function settle(page) {
  await page.run(async () => {
    await new Promise(requestAnimationFrame);
    for (const animation of document.getAnimations()) animation.finish();
  });
}

export async function show(page, { save = toTheFinal, isStorageFull = false, clicks }, [width, height]) {
  await page.send("Emulation.setDeviceMetricsOverride", { width, height, deviceScaleFactor: 1, mobile: false });
  await page.run(saveAsTheFirstRelease, save);
  await page.reload();
  if (isStorageFull) await page.run(refuseToSave);
  await page.click(...clicks);
  await settle(page);
}
