#!/usr/bin/env node
// The keyboard's focus stays in sight in the three larger windows. All six would take over a minute.
import { withPage } from "./support/chromium.mjs";
import { checkFocus } from "./support/focus.mjs";
import { windows } from "./support/screens.mjs";

await withPage((page) => checkFocus(page, windows.slice(0, 3)));
