#!/usr/bin/env node
// Opens recordings under names that give the browser an unusual type for them, or none.
import assert from "node:assert/strict";
import { withTab } from "./support/chromium.mjs";
import { codingSteps, through, video } from "./support/coding.mjs";
import { misjudgedSilence, recordedSilence, silence } from "./support/recordings.mjs";

await withTab(async (tab, folder) => {
  const { texts, newSession, open, refuse, play } = codingSteps(tab, folder);
  const messages = () => texts(".toast, .alert.warning");

  for (const [name, file] of [["role play.mkv", recordedSilence(20)], ["week1", silence(20)]]) {
    await newSession();
    await open(name, file);
    assert.deepEqual(await play([10]), through(0, 20));
    assert.match((await texts(".taps button.link")).join(" "), /^0:10\.\d$/);
  }

  // "Change" refuses a file on the coding screen, and then in "Watch together".
  await newSession();
  await open("right.wav", silence(40));
  for (const label of ["Forward 5 seconds", "Reflection"]) await tab.click(label);
  for (const steps of [[], ["Compare", "Watch together"]]) {
    for (const label of steps) await tab.click(label);
    await refuse("role play.avi", "not a recording");
    assert.match((await texts(".stopwatch p"))[0], /“right\.wav”/);
    await open("right.wav", silence(40));
    const from = await tab.run(`${video}.currentTime`);
    await tab.click("Play");
    await tab.until(`${video}.currentTime > ${from + 0.3}`);
    assert.deepEqual(await messages(), []);
  }

  await tab.click("Close");
  await newSession();
  const usual = {
    "a.wav": silence(20),
    "a.mp3": misjudgedSilence(),
    "a.webm": recordedSilence(20),
    "ROLE.WAV": silence(20),
    "long.wav": silence(7200),
  };
  for (const [name, file] of Object.entries(usual)) {
    await open(name, file);
    const from = await tab.run(`${video}.currentTime`);
    await tab.click("Play");
    await tab.until(`${video}.currentTime > ${from + 0.5}`);
    assert.deepEqual([await messages(), await texts("figcaption span")], [[], [name]]);
  }

  assert.deepEqual(await texts(".total"), ["/ 2:00:00"]);
});
