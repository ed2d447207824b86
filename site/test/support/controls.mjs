// Selectors for the page's controls, and the runs of clicks that the scripts share.

export const room = (number) => `[role=tab]:nth-child(${number})`;
export const choose = (verdict) => `.for-${verdict} .verdict`;
export const mark = (number) => `#marks label:nth-of-type(${number}) input`;
export const compare = (number) => `[aria-label="Point to a difference from No. ${number}"]`;
export const overturn = (number) => `[aria-label="Overturn No. ${number}"]`;
export const accept = "dialog .danger";
export const nextBusiness = ".announcement .primary";
export const standAgain = ".business .primary";

// Signs that verdict, for the first fact on its side, and goes on to the next business.
export const rule = (verdict) => [choose(verdict), mark(1), ".sign", nextBusiness];
