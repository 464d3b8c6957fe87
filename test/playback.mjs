#!/usr/bin/env node
// Plays a real file in the built page, in real time, which a page test can't do.
import assert from "node:assert/strict";
import { withTab } from "./support/chromium.mjs";
import { codingSteps, isStopped, video } from "./support/coding.mjs";
import { silence } from "./support/recordings.mjs";

const moveTo = (seconds) => `new Promise((resolve) => {
  ${video}.addEventListener("seeked", () => ${video}.currentTime === ${seconds} && resolve());
  ${video}.currentTime = ${seconds};
})`;
const tapTimes = `[...document.querySelectorAll(".taps button.link")].map((it) => it.textContent)`;

await withTab(async (tab, folder) => {
  const { newSession, open } = codingSteps(tab, folder);
  await newSession();
  await open("week1.wav", silence(20));
  await tab.until(`document.querySelector(".total")?.textContent === "/ 0:20"`);

  // The page's clock follows the file, even when something else moves it or pauses it.
  await tab.click("Play");
  await tab.until(`${video}.currentTime > 0.3`);
  await tab.run(`${video}.pause(), ${video}.currentTime = 2.25`);
  await tab.until(isStopped);
  await tab.click("Reflection");
  await tab.until(`${tapTimes}.length === 1`);
  assert.deepEqual(await tab.run(tapTimes), ["0:02.2"]);

  // Skipping moves the file, and it stops at its end.
  for (let skips = 0; skips < 3; skips++) await tab.click("Forward 5 seconds");
  assert.equal(await tab.run(`${video}.currentTime`), 17.25);
  await tab.click("Speed: 1×");
  await tab.click("Play");
  assert.equal(await tab.run(`${video}.playbackRate`), 1.25);
  await tab.until(`${video}.currentTime > 19.9 && ${isStopped}`);
  await tab.click("Advice");
  await tab.until(`${tapTimes}.length === 2`);
  assert.deepEqual(await tab.run(tapTimes), ["0:20.0", "0:02.2"]);

  // A replay stops the file at the end of its clip, and the next one starts twelve seconds early.
  await tab.click("Compare");
  await tab.click("Watch together");
  await tab.until(`${video}.currentTime >= 3.75 && ${isStopped}`);
  assert.equal(await tab.run(`document.querySelector(".clock").textContent`), "0:03");
  await tab.click("Next");
  await tab.until(`${video}.currentTime > 8 && !${video}.paused`);

  // A video that has only just appeared starts at the clip too, and not at the top.
  await tab.click("Close");
  await tab.click("Watch 0:20, Only one of you tapped");
  await tab.until(`${video}.readyState >= 2 && ${video}.currentTime > 0 && !${video}.paused`);
  assert.ok((await tab.run(`${video}.currentTime`)) >= 8);

  // A paused file can be moved from outside too, as by the browser's own media controls.
  await tab.click("Close");
  await tab.click("Code");
  await tab.click("Code as Second observer");
  await tab.until(`${video}?.readyState >= 2`);
  await tab.click("Forward 5 seconds");
  await tab.run(moveTo(15.25));
  await tab.click("Advice");
  await tab.until(`${tapTimes}.length === 1`);
  assert.deepEqual(await tab.run(tapTimes), ["0:15.2"]);

  // Playing or paused, and however the file got where it is, a tap has the file's own time.
  const movers = {
    "outside, back": () => tab.run(moveTo(1.25)),
    "outside, forward": () => tab.run(moveTo(3.75)),
    "the page, forward": () => tab.click("Forward 5 seconds"),
    "the page, back": () => tab.click("Back 5 seconds"),
  };
  const mistimed = [];
  for (const state of ["paused", "playing"]) {
    if (state === "playing") await tab.click("Play");
    for (const [mover, move] of Object.entries(movers)) {
      await tab.click("Undo");
      await tab.until(`${tapTimes}.length === 0`);
      await move();
      const before = await tab.run(`${video}.currentTime`);
      await tab.click("Advice");
      const after = await tab.run(`${video}.currentTime`);
      await tab.until(`${tapTimes}.length === 1`);

      // The list cuts a time down to a tenth of a second.
      const seconds = Number((await tab.run(tapTimes))[0].slice(2));
      if (seconds < before - 0.101 || seconds > after) mistimed.push(`${state}: ${mover}`);
    }
  }

  assert.deepEqual(mistimed, []);
});
