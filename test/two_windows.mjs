#!/usr/bin/env node
// Two windows that save close together, with My frames as full as a player might have it.
import { test } from "node:test";
import { setTimeout as sleep } from "node:timers/promises";
import { fullFrames, ledge, link } from "./support/frames.mjs";
import { twoWindows } from "./support/windows.mjs";

const names = (frames, ...others) => [...frames.map(it => it.name), ...others].sort();

async function expectKept(windows, expected) {
  await Promise.all(windows.map(window => window.shows(expected)));
  await Promise.all(windows.map(window => window.reload()));
  await Promise.all(windows.map(window => window.shows(expected)));
}

for (const seconds of [4, 4.5, 4.8]) {
  test(`a link that's opened ${seconds} s into the five years leaves their stars`, async t => {
    const frames = fullFrames(20);
    const [one, other] = await twoWindows(t, frames);
    await one.visit();
    await one.press("Hint", "Hint", "Let five years pass");
    await sleep(seconds * 1000);
    await other.visit(link(ledge()));
    await other.shows({ title: "Ledge" });
    await other.run(`all("[role=tab]")[0].click()`);
    await expectKept([one, other], {
      stars: [3, 0],
      best: "Your best: 43 squares",
      frames: names(frames, "Ledge"),
    });
  });
}

for (const [seconds, count] of [[0.1, 0], [0.5, 20], [1, 48]]) {
  test(`two links that are opened ${seconds} s apart are both kept, beside ${count} others`, async t => {
    const frames = fullFrames(count);
    const [one, other] = await twoWindows(t, frames);
    const [easier, harder] = [330, 285].map(b => link(ledge("Ledge", b)));
    await Promise.all([one.visit(easier), sleep(seconds * 1000).then(() => other.visit(harder))]);
    await other.shows({ frames: names(frames, "Ledge", "Ledge"), goals: [17, 20] });
    await one.shows({ goals: [12, 14] });
    await expectKept([one, other], { frames: names(frames, "Ledge", "Ledge") });
  });
}

test("a window doesn't grow all its frames again when another keeps one", async t => {
  const frames = fullFrames(49);
  const [one, other] = await twoWindows(t, frames);
  await Promise.all([one, other].map(window => window.visit()));

  // Opening the page does grow them all, so that's a measure that suits any machine.
  await other.run(`
    window.opening = performance.now();
    window.longest = 0;
    new PerformanceObserver(steps => longest = Math.max(longest, ...steps.getEntries().map(it => it.duration)))
      .observe({ type: "longtask" });
  `);
  await one.run(`location.hash = "${link(ledge())}"`);
  await other.shows({ frames: names(frames, "Ledge") });
  await sleep(200);
  await other.becomes("longest < opening / 2", true);
});

test("a hint just after a deletion stays tied, though another window was on that frame", async t => {
  const frames = fullFrames(49);
  const [one, other] = await twoWindows(t, [ledge(), ...frames]);
  await Promise.all([one, other].map(window => window.visit(link(ledge()))));
  for (const window of [one, other]) await window.shows({ title: "Ledge" });
  await one.press("Delete", "Delete it");
  await Promise.all([sleep(500), one.shows({ title: "First Tie" })]);
  await one.press("Hint");
  await other.shows({ title: "First Tie" });
  await expectKept([one, other], { ties: ["Rose at 30°", "free", "free"], frames: names(frames) });
});
