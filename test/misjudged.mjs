#!/usr/bin/env node
// Codes an MP3 that's longer than the browser first guesses, and then opens it on each screen.
import assert from "node:assert/strict";
import { withTab } from "./support/chromium.mjs";
import { codingSteps, isStopped, through, video } from "./support/coding.mjs";
import { misjudgedSilence, silence } from "./support/recordings.mjs";

await withTab(async (tab, folder) => {
  const { texts, newSession, open, reload, play, isWarned } = codingSteps(tab, folder);
  await newSession();
  await open("week1.mp3", misjudgedSilence());
  assert.equal(Math.round(await tab.run(`${video}.duration`)), 21);
  assert.deepEqual(await play([0.2, 39]), through(0, 40));
  assert.match((await texts(".taps button.link")).join(" "), /^0:39\.\d 0:00\.\d$/);

  // The first moment plays from the top. The browser would land somewhere else for the second.
  const watchBoth = async () => {
    for (const label of ["Compare", "Watch together"]) await tab.click(label);
    await tab.until(`${video}.currentTime > 1.5 && ${isStopped}`);
    await tab.click("Next");
    await tab.until(`document.querySelector("dialog").textContent.includes("can’t find this moment")`);
    assert.ok(await tab.run(`${video}.paused && ${video}.played.length === 1 && ${video}.played.end(0) < 4`));
    assert.equal(await isWarned(), false);
    await tab.click("Close");
  };
  await watchBoth();
  for (const label of ["Code", "Code as Second observer"]) await tab.click(label);
  await tab.until(`${video}.readyState >= 2`);
  assert.equal(await isWarned(), false);

  for (const name of ["week1.mp3", "a copy.mp3"]) {
    await reload();
    await open(name, misjudgedSilence());
    assert.deepEqual([await isWarned(), await texts(".total")], [false, ["/ 0:39"]]);
  }
  await watchBoth();

  // It isn't taken for another session's recording as its length grows past that one's.
  await newSession();
  await open("30.wav", silence(30));
  for (const label of ["Forward 5 seconds", "Reflection", "Back 5 seconds"]) await tab.click(label);
  await open("week1.mp3", misjudgedSilence());
  assert.deepEqual(await play(), through(0, 40));
  assert.equal(await isWarned(), true);
  await open("30.wav", silence(30));
  assert.equal(await isWarned(), false);
});
