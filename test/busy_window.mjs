#!/usr/bin/env node
// No window loses what another has saved, whatever it saves and however far behind it has fallen.
import { test } from "node:test";
import { ledge, link, range } from "./support/frames.mjs";
import { twoWindows } from "./support/windows.mjs";

const inRow = (name, label) => `
  all(".mine li").find(it => it.querySelector(".name").textContent == "${name}")
    .querySelectorAll(".extras button")[${["Copy link", "Rename", "Delete"].indexOf(label)}].click();
`;

const type = (selector, text) => `
  all("${selector}")[0].value = "${text}";
  all("${selector}")[0].dispatchEvent(new Event("input", { bubbles: true }));
`;

const chooseFrame = number => `all("[role=tab]")[${number - 1}].click()`;

async function winFrame(window) {
  await window.run(`while (!all(".edits button").at(-1).disabled) { press("Hint"); await null }`);
  await window.press("Let five years pass");
}

// Every way that a window saves progress or My frames. It starts on Yours, does `first`, falls
// behind, and does `last`. Then it shows `after`, and has `own` in My frames.
const ways = {
  "chooses a frame": { last: chooseFrame(3), own: ["Yours"], after: { best: "" } },
  "ties a cutting": { last: `press("Hint")`, own: ["Yours"], after: { ties: ["Rose at 30°", "free"] } },
  "ties one on plain http": {
    first: window => window.run(`void Object.defineProperty(window, "isSecureContext", { value: false })`),
    last: `press("Hint")`,
    own: ["Yours"],
    after: { ties: ["Rose at 30°", "free"] },
  },
  "earns stars": {
    first: window => window.press("Hint", "Hint"),
    last: `press("Let five years pass")`,
    own: ["Yours"],
    after: { best: "Your best: 14 squares" },
  },
  "opens a link": {
    last: `location.hash = "${link(ledge("Extra"))}"`,
    own: ["Extra", "Yours"],
    after: { title: "Extra" },
  },
  "keeps its draft": {
    async first(window) {
      await window.press("Start from this frame");
      await window.run(type(".keeping input", "Draft"));
      for (const tie of range(2)) await window.run(`all(".tie")[${tie}].click()`);
      await window.press("Let five years pass");
    },
    last: `press("Keep this frame")`,
    own: ["Draft", "Yours"],
    after: { title: "Draft" },
  },
  "renames a frame": {
    first: window => window.press("Rename").then(() => window.run(type("#new-name", "Shelf"))),
    last: `press("Rename it")`,
    own: ["Shelf"],
    after: { title: "Shelf" },
  },
  "deletes a frame": {
    first: window => window.press("Delete"),
    last: `press("Delete it")`,
    own: [],
    after: { title: "First Tie" },
  },
};

for (const [way, { first, last, own, after }] of Object.entries(ways)) {
  test(`no work is lost when a window that has fallen behind ${way}`, async t => {
    const [busy, other] = await twoWindows(t, ["Yours", "Named", "Spare"].map(name => ledge(name)));
    for (const window of [busy, other]) await window.reduceMotion();
    await other.visit();
    await busy.visit(link(ledge("Yours")));
    await busy.shows({ title: "Yours" });
    await first?.(busy);

    await busy.whileBusy(async () => {
      await other.press("My frames");
      await other.run(inRow("Spare", "Delete"));
      await other.press("Delete it");
      await other.run(inRow("Named", "Rename"));
      await other.run(type("#new-name", "Newer"));
      await other.press("Rename it");
      await other.run(`location.hash = "${link(ledge("Added"))}"`);
      await other.shows({ title: "Added" });
      await other.run(chooseFrame(2));
      await winFrame(other);
      await other.becomes(`localStorage["coral-frame"].includes('"most_stars":3')`, true);
    }, { last });

    const both = { stars: [0, 3], frames: ["Added", "Newer", ...own].sort() };
    await busy.shows({ ...after, ...both });
    await other.shows(both);
    await other.reload();
    await other.shows(both);
  });
}

test("a window that gets busy as it saves doesn't stop another from being played", async t => {
  const [busy, other] = await twoWindows(t, []);
  await other.reduceMotion();
  for (const window of [busy, other]) await window.visit();
  await busy.whileBusy(async () => {
    await other.run(chooseFrame(2));
    await winFrame(other);
    await other.shows({ stars: [0, 3] });
  }, { first: `press("Hint")` });

  await busy.shows({ stars: [0, 3] });
  await other.run(chooseFrame(1));
  await other.shows({ stars: [0, 3], ties: ["Rose at 30°", "free", "free"] });
});

test("two windows that keep frames at the very same time, again and again, lose none", async t => {
  const windows = await twoWindows(t, []);
  for (const window of windows) await window.visit();
  const frames = [];
  for (const round of range(25)) {
    await Promise.all(windows.map(async (window, number) => {
      const name = `Window ${number} in round number ${round}`;
      frames.push(name);
      await window.run(`location.hash = "${link(ledge(name))}"`);
      await window.shows({ title: name });
    }));
  }

  for (const window of windows) await window.shows({ frames: frames.sort() });
});

for (const way of ["ties a cutting", "keeps its draft", "renames a frame", "deletes a frame"]) {
  test(`no work is lost when a window ${way}, and is reloaded before its turn`, async t => {
    const { first, last, own, after } = ways[way];
    const [busy, other] = await twoWindows(t, [ledge("Yours")]);
    await other.reduceMotion();
    await busy.visit();
    await other.visit(link(ledge("Yours")));
    await other.shows({ title: "Yours" });
    await first?.(other);

    // This takes a turn, and never ends it.
    await busy.run(`await new Promise(got => navigator.locks.request("coral-frame", () => new Promise(() => got())))`);
    await other.run(last);
    await other.reload();
    await other.shows({ frames: own.toSorted(), ...(after.ties ? after : {}) });
  });
}
