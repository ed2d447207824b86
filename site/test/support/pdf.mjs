// Reads the text of a PDF that Chromium has printed. It knows only what Chromium writes.
import { inflateSync } from "node:zlib";

export const papers = { A4: [8.27, 11.69], Letter: [8.5, 11] };

const times = ([a, b, c, d, e, f], [g, h, i, j, k, l]) =>
  [a * g + b * i, a * h + b * j, c * g + d * i, c * h + d * j, e * g + f * i + k, e * h + f * j + l];

function unpack(object) {
  const packed = object.slice(object.indexOf("stream\n") + "stream\n".length, object.lastIndexOf("\nendstream"));
  return inflateSync(Buffer.from(packed, "latin1")).toString("latin1");
}

// A font's table from its glyphs to letters.
function readLetters(table) {
  const letters = new Map();
  for (const [, first, last = first, text] of table.split("endcodespacerange")[1].matchAll(/<(\w+)> (?:<(\w+)> )?<(\w+)>/g)) {
    const codes = text.match(/..../g).map((code) => parseInt(code, 16));
    for (let step = 0; step <= parseInt(last, 16) - parseInt(first, 16); step++) {
      letters.set(parseInt(first, 16) + step, String.fromCharCode(...codes.map((code) => code + step)));
    }
  }

  return letters;
}

function readRuns(content, lettersOfFont) {
  const runs = [], stack = [];
  let frame = [1, 0, 0, 1, 0, 0], letters, fontSize;
  for (const [, operands, operator] of content.matchAll(/(.*?) ?\b(q|Q|cm|Tf|Tm|Tj)$/gm)) {
    const words = operands.split(" ");
    if (operator === "q") stack.push(frame);
    if (operator === "Q") frame = stack.pop();
    if (operator === "cm") frame = times(words.map(Number), frame);
    if (operator === "Tf") [letters, fontSize] = [lettersOfFont(words[0]), Number(words[1])];
    if (operator === "Tm") {
      const [, , slant, rise, , y] = times(words.map(Number), frame);
      runs.push({ text: "", size: fontSize * Math.hypot(slant, rise), y });
    }

    if (operator === "Tj") {
      for (const glyph of words.at(-1).match(/\w{4}/g) ?? []) runs.at(-1).text += letters.get(parseInt(glyph, 16));
    }
  }

  return runs;
}

function readObjects(pdf) {
  const objects = new Map([...pdf.matchAll(/^(\d+) 0 obj\n(.*?)\nendobj$/gms)].map(([, id, body]) => [id, body]));
  const follow = (object, key) => objects.get(object.match(new RegExp(`${key} (\\d+) 0 R`))[1]);
  const sheets = [...objects.values()].filter((object) => /^<<\/Type \/Page\b/.test(object));
  return { sheets, follow };
}

// Gives the instructions that draw each sheet.
export function readSheets(pdf) {
  const { sheets, follow } = readObjects(pdf);
  return sheets.map((object) => unpack(follow(object, "/Contents")));
}

// Gives each run of text with its sheet, and with its size and its height up that sheet in points.
export function readText(pdf) {
  const { sheets, follow } = readObjects(pdf);
  return sheets.flatMap((object, sheet) => {
    const lettersOfFont = (name) => readLetters(unpack(follow(follow(object, name), "/ToUnicode")));
    return readRuns(unpack(follow(object, "/Contents")), lettersOfFont).map((run) => ({ ...run, sheet }));
  });
}
