// Frames as My frames saves them, and links to them.
import assert from "node:assert/strict";

export const range = count => [...Array(count).keys()];

// Ledge has Rose at A 30°, and at B as given.
export const ledge = (name = "Ledge", b = 330) => ({
  name,
  drawing: ["######", "######", "######", "#o##o#"],
  planting: [30, b].map(degrees => ({ parent: "rose", heading: degrees / 15 })),
});

export const fullFrames = count => range(count).map(number => ({
  name: `Full ${number}`,
  drawing: range(13).map(row => [1, 4, 8, 11].includes(row) ? "##o###o###o###o##" : "#".repeat(17)),
  planting: range(16).map(tie => ({ parent: ["rose", "gold", "violet", "mint"][tie >> 2], heading: 3 })),
}));

// These write as much of Stet's binary format as a link needs (`stet doc BYTES.binary`).
const head = (kind, number) => number < 24 ? [kind + number] : [kind + 24, number];
const integer = number => head(0, number);
const text = words => [...head(64, Buffer.byteLength(words)), ...Buffer.from(words)];
const list = items => [...head(96, items.length), ...items.flat()];
const plainCase = name => [...head(192, 0), ...nameBytes(name)];

function record(fields) {
  const names = Object.keys(fields).sort((one, other) => nameNumber(one) - nameNumber(other));
  return [...head(128, names.length), ...names.flatMap(nameBytes), ...names.flatMap(name => fields[name])];
}

function nameNumber(name) {
  const hash = Buffer.from(name).reduce((sum, byte) => Math.imul(sum ^ byte, 0x01000193), 0x811c9dc5);
  return (hash ^ (hash >>> 16)) & 0xffff;
}

const nameBytes = name => [nameNumber(name) & 0xff, nameNumber(name) >> 8];

// The fragment of a link to a frame that has a cutting at every tie point.
export function link({ name, drawing, planting }) {
  const cuttings = planting.map(it => record({ parent: plainCase(it.parent), heading: integer(it.heading) }));
  const bytes = record({ name: text(name), drawing: list(drawing.map(text)), planting: list(cuttings) });
  return "#" + Buffer.from(bytes).toString("base64url");
}

// This one was copied from the page.
assert.equal(
  link(ledge()),
  "#g98wfVecokVMZWRnZWKCMBZdiMBECAKCMBZdiMBECBZkRiMjIyMjI0YjIyMjIyNGIyMjIyMjRiNvIyNvIw",
);
