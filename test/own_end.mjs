#!/usr/bin/env node
// Whatever recording a session had before, each kind of file plays to its own end with one press.
import assert from "node:assert/strict";
import { isDeepStrictEqual } from "node:util";
import { withTab } from "./support/chromium.mjs";
import { codingSteps, through } from "./support/coding.mjs";
import { misjudgedSilence, recordedSilence, silence } from "./support/recordings.mjs";

// They all get one name, since Chromium goes by what is in a file.
const earlierFiles = { stated: silence(5), unstated: recordedSilence(8) };
const files = {
  shorter: [silence(2), 2],
  stated: [silence(12), 12],
  unstated: [recordedSilence(16), 16],
  misjudged: [misjudgedSilence(), 40],
};

await withTab(async (tab, folder) => {
  const { newSession, open, play } = codingSteps(tab, folder);
  const wrong = [];
  for (const isTapped of [false, true]) {
    for (const [earlierKind, earlier] of Object.entries(earlierFiles)) {
      for (const [kind, [file, seconds]] of Object.entries(files)) {
        await newSession();
        await open("recording.webm", earlier);
        await play(isTapped ? [0.05] : []);
        await open("recording.webm", file);
        const played = await play();
        if (isDeepStrictEqual(played, through(0, seconds))) continue;
        wrong.push(`${kind} after ${earlierKind}, tapped: ${isTapped}, ${JSON.stringify(played)}`);
      }
    }
  }

  assert.deepEqual(wrong, []);
});
