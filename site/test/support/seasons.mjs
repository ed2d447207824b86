// Seasons of any length, as the decisions that would be saved.

// The Tea Tent and the Spaniel overturn each other in turn.
export const seesaw = (length) =>
  Array.from({ length }, (_, position) => ({
    verdict: position % 2 ? "counts" : "dead",
    deciding: [position % 2 ? "vicar" : "tea"],
    overturns: position ? [position - 1] : [],
  }));

// The Mole and the Goose overturn each other in turn, and each ruling on the Mole distinguishes
// Nos. 1 and 3. So those two gather threads from the whole season.
export function wellThumbed(length) {
  const opening = [
    { verdict: "counts", deciding: ["own_steam"] },
    { verdict: "dead", deciding: ["tea"] },
    { verdict: "counts", deciding: ["own_steam"] },
    { verdict: "dead", deciding: ["animal"] },
    { verdict: "dead", deciding: ["dressed"] },
    { verdict: "counts", deciding: ["committee"], overturns: [3] },
  ];
  const [mole, goose] = [opening[3], opening[5]];
  return Array.from(
    { length },
    (_, position) => opening[position] ?? { ...(position % 2 ? goose : mole), overturns: [position - 1] },
  );
}

// Each bowl is dead for a single reason, so the rulings follow one another wherever they can.
export const sweeping = (length) =>
  "left_green left_green left_green animal tea animal left_green animal tea left_green left_green left_green"
    .split(" ")
    .slice(0, length)
    .map((fact) => ({ verdict: "dead", deciding: [fact] }));

// Every bowl counts, for the first reason that there is. A null is where the Secretary stands again.
const lenientMarks = [
  "own_steam vicar own_steam own_steam own_steam committee announced vicar own_steam applause own_steam own_steam",
  "own_steam vicar own_steam announced own_steam applause",
  "vicar vicar own_steam announced own_steam committee",
  "vicar vicar announced committee",
  "own_steam announced committee",
];
export const lenient = (seasons) =>
  lenientMarks
    .slice(0, seasons)
    .flatMap((marks) => [null, ...marks.split(" ").map((fact) => ({ verdict: "counts", deciding: [fact] }))])
    .slice(1);

// Mrs Pargeter's try-on overturns the Brook, which is reheard and distinguishes it.
export const secondThoughts = [
  ...lenient(1),
  null,
  { verdict: "dead", deciding: ["left_green", "tea", "animal", "slow", "dressed"], overturns: [10] },
  { verdict: "counts", deciding: ["own_steam"], missing: ["tea"] },
];
