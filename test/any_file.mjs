#!/usr/bin/env node
// Whatever a file is called, and however it's given to the page, it plays if it's a recording.
// Otherwise it's refused by name with no press of Play, and the session stays as it was.
import assert from "node:assert/strict";
import { withTab } from "./support/chromium.mjs";
import { codingSteps, video } from "./support/coding.mjs";
import { recordedSilence, silence } from "./support/recordings.mjs";

const endings = [".mp4", ".mkv", ".avi", ".wmv", ".wma", ".mts", ".aiff", ".MOV", "", ".txt", ".json", ".html"];
const recordings = [silence(20), recordedSilence(20)];
const others = ["not a recording", ""];

const inTurn = (choices, turn) => choices[turn % choices.length];

await withTab(async (tab, folder) => {
  const { texts, newSession, open, refuse } = codingSteps(tab, folder);
  const openOwn = () => open("right.wav", silence(20));

  await newSession();
  await openOwn();
  for (const label of ["Forward 5 seconds", "Reflection"]) await tab.click(label);
  for (const [screen, steps] of [[], ["Compare", "Watch together"]].entries()) {
    for (const label of steps) await tab.click(label);
    for (const [i, ending] of endings.entries()) {
      const [name, turn] = [`role play${ending}`, i + screen];
      const way = inTurn([tab.chooseFile, tab.chooseFile, tab.dropFile, tab.dropFile], turn);

      // A file is open, so this one comes by "Change". The next two are given to the clock.
      await refuse(name, inTurn(others, turn));
      await refuse(name, inTurn(others, turn + 1), way);
      assert.match((await texts(".stopwatch p"))[0], /“right\.wav”/, name);

      await open(name, inTurn(recordings, turn), way);
      await tab.click("Back 5 seconds");
      const from = await tab.run(`${video}.currentTime`);
      await tab.click("Play");
      await tab.until(`${video}.currentTime > ${from}`);
      assert.deepEqual(await texts(".toast"), [], name);
      await openOwn();
    }
  }

  for (const label of ["Close", "Code", "Code as Supervisor"]) await tab.click(label);
  await tab.until(`document.querySelector(".taps")`);
  assert.deepEqual(await texts(".taps button.link, .choice span"), ["0:05.0", "Reflection"]);
});
