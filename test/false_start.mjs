#!/usr/bin/env node
// Changes to a longer recording while coding, and plays it to its own end.
import assert from "node:assert/strict";
import { withTab } from "./support/chromium.mjs";
import { codingSteps, through } from "./support/coding.mjs";
import { recordedSilence, silence } from "./support/recordings.mjs";

await withTab(async (tab, folder) => {
  const { texts, newSession, open, reload, play, isWarned } = codingSteps(tab, folder);
  for (const [falseTaps, reloads] of [[[], false], [[], true], [[0.1], false], [[0.1], true]]) {
    await newSession();
    await open("recording.webm", recordedSilence(10));
    assert.deepEqual(await play(falseTaps), through(0, 10));
    if (reloads) {
      await reload();
      await tab.click("Back 5 seconds"); // The screen opens at the last tap.
    }

    await open("recording.webm", recordedSilence(40));
    assert.deepEqual(await play([30]), through(0, 40));
    assert.match((await texts(".taps button.link"))[0], /^0:30\./);
    assert.equal(await isWarned(), falseTaps.length > 0);
  }

  await newSession();
  await open("40.wav", silence(40));
  await tab.click("Forward 5 seconds");
  await tab.click("Reflection");
  await open("60.wav", silence(60));
  assert.equal(await isWarned(), true);
  assert.deepEqual(await play(), through(5, 60));
  assert.equal(await isWarned(), true);
});
