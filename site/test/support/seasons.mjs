// Seasons of any length, as the decisions that would be saved.

// The Tea Tent and the Spaniel overturn each other in turn.
export const seesaw = (length) =>
  Array.from({ length }, (_, position) => ({
    verdict: position % 2 ? "counts" : "dead",
    deciding: [position % 2 ? "vicar" : "tea"],
    overturns: position ? [position - 1] : [],
  }));
